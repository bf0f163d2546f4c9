// Adds, edits, removes and lists stories.
part of board

// A story begins with no reporter.
pub fn Board.add_story(edit self, take brief: Brief, editor: Id<Editor>) -> Id<Story> {
  require @editors.has(editor)
  claim not (old @stories).has(result)
  claim changes_only_story(old self, self, result, Story { brief: old brief, editor })
  claim @stories.values == (old @stories).values + [@stories.at(result)]
  claim @stories.position_of(result) == (old @stories).size()

  @stories.add(Story { brief, editor })
}

pub fn Board.set_brief(edit self, story: Id<Story>, take brief: Brief) {
  require @stories.has(story)
  claim changes_only_story(old self, self, story, Story {
    ..(old @stories).at(story),
    brief: old brief,
  })

  @stories.at(story).brief = brief
}

pub fn Board.set_editor(edit self, story: Id<Story>, editor: Id<Editor>) {
  require @stories.has(story) and @editors.has(editor)
  claim changes_only_story(old self, self, story, Story { ..(old @stories).at(story), editor })

  @stories.at(story).editor = editor
}

pub fn Board.remove_story(edit self, story: Id<Story>) {
  claim changes_only_story(old self, self, story, none)

  _ = @stories.remove(story)
}

pub fn Board.stories_edited_by(self, editor: Id<Editor>) -> List<Id<Story>> {
  claim every id: Id<Story> { result.has(id) == (@stories.get(id)?.editor == editor) }

  @stories.ids().filter(id => @stories.at(id).editor == editor)
}

pub fn Board.stories_reported_by(self, reporter: Id<Reporter>) -> List<Id<Story>> {
  claim every id: Id<Story> { result.has(id) == (@stories.get(id)?.reporter == reporter) }

  @stories.ids().filter(id => @stories.at(id).reporter == reporter)
}

// Sorts stories by deadline, and then by title.
pub fn Board.in_deadline_order(self, take stories: List<Id<Story>>) -> List<Id<Story>> {
  claim is_permutation(result, old stories)

  stories.sorted_by(
    id => (@stories.at(id).brief.deadline, @stories.at(id).brief.title, id.number())
  )
}
