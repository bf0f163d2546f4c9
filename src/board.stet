// The desk's stories, reporters and editors, and every change that can be made to them.
import idmap { Id, IdMap, NamedIdMap }
import unicode
import ./capacity { Minute, Shift, Work }

// A person's name or a story's title.
pub type Name = Text where not it.is_empty(), "can't be blank"

pub data Editor { name: Name }
pub data Reporter { name: Name, shift: Shift }

// What a story is, apart from who has it.
pub data Brief { title: Name, deadline: Minute, work: Work, notes: Text = "" }

pub data Story { brief: Brief, editor: Id<Editor>, reporter: Id<Reporter>? = none }

pub data NameTaken {}
pub data EditorInUse { story_count: Size }

// People are keyed by `unicode.name_key`, so that a picker never shows two who look the same.
pub type Board {
  pub readonly editors: NamedIdMap<Text, Editor>,
  pub readonly reporters: NamedIdMap<Text, Reporter>,
  pub readonly stories: IdMap<Story>,
}
  // Every story's editor is on the desk, and so is its reporter if it has one.
  claim every id: Id<Story> {
    if @stories.get(id) is some(story) {
      @editors.has(story.editor)
        and if story.reporter is some(reporter) { @reporters.has(reporter) }
    }
  }

pub fn Board.new() -> Board {
  Board { editors: NamedIdMap.new(), reporters: NamedIdMap.new(), stories: IdMap.new() }
}

pub fn Board.add_editor(edit self, take editor: Editor) -> Id<Editor> {
  @editors.add(unicode.name_key(editor.name), editor) else fail NameTaken {}
}

pub fn Board.stories_edited_by(self, editor: Id<Editor>) -> List<Id<Story>> {
  claim every id: Id<Story> { result.has(id) == (@stories.get(id)?.editor == editor) }

  @stories.ids().filter(id => @stories.at(id).editor == editor)
}

pub fn Board.remove_editor(edit self, editor: Id<Editor>) {
  claim succeeds == every id: Id<Story> { (old @stories).get(id)?.editor != editor }
  claim if succeeds { not @editors.has(editor) } else { identical(self, old self) }
  claim identical(@stories, old @stories)

  edited = @stories_edited_by(editor)
  if not edited.is_empty() { fail EditorInUse { story_count: edited.size } }
  _ = @editors.remove(editor)
}

pub fn Board.add_reporter(edit self, take reporter: Reporter) -> Id<Reporter> {
  @reporters.add(unicode.name_key(reporter.name), reporter) else fail NameTaken {}
}

pub fn Board.set_shift(edit self, reporter: Id<Reporter>, shift: Shift) {
  require @reporters.has(reporter)

  @reporters.at(reporter).shift = shift
}

// A story begins with no reporter.
pub fn Board.add_story(edit self, take brief: Brief, editor: Id<Editor>) -> Id<Story> {
  require @editors.has(editor)

  @stories.add(Story { brief, editor })
}

pub fn Board.set_brief(edit self, story: Id<Story>, take brief: Brief) {
  require @stories.has(story)

  @stories.at(story).brief = brief
}

pub fn Board.set_editor(edit self, story: Id<Story>, editor: Id<Editor>) {
  require @stories.has(story) and @editors.has(editor)

  @stories.at(story).editor = editor
}

pub fn Board.remove_story(edit self, story: Id<Story>) { _ = @stories.remove(story) }
