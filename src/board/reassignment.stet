// Changes who reports a story.
part of board

// Returns whether a reassignment makes sense here, whatever anyone's hours are.
pub fn Board.is_well_formed(self, change: Reassignment) -> Bool {
  every story, taker in change.takers {
    @stories.has(story)
      and @reporters.has(taker)
      and taker != change.leaver
      and (change.leaver is none or @stories.at(story).reporter == change.leaver)
  }
}

// Carries out all of a reassignment, or else none of it.
pub fn Board.reassign(edit self, change: Reassignment, now: Minute) {
  require @is_well_formed(change)

  claim succeeds == (old self).is_in_time(change, now)

  claim if succeeds {
    identical(@stories, reassigned(old @stories, change, now))
  } else {
    identical(self, old self)
  }

  claim if succeeds { is_reassigned(old self, self, change, now) }
  claim change.leaver is not none or identical(@reporters, old @reporters)

  // A departure loses no story, and doesn't touch a story that was someone else's.
  claim every id: Id<Story> {
    if (old @stories).get(id) is some(was) {
      @stories.get(id) is some(story)
        and story.paused(now).brief == was.paused(now).brief
        and story.editor == was.editor
        and (change.leaver is none or was.reporter == change.leaver or story == was)
    }
  }

  after = reassigned(@stories, change, now)
  for _, taker in change.takers {
    shortfall = workload(after, taker, @reporters.at(taker).shift, now).shortfall()
    if shortfall > 0 { fail Overloaded { reporter: taker, shortfall } }
  }

  @stories = after
  if change.leaver is some(leaver) { _ = @reporters.remove(leaver) }
}

pub fn reassigned(stories: IdMap<Story>, change: Reassignment, now: Minute) -> IdMap<Story> {
  claim result.ids() == stories.ids()
  claim every id: Id<Story> { result.has(id) == stories.has(id) }
  claim every id: Id<Story> {
    if stories.get(id) is some(was) {
      result.at(id) == was.handed_to(reporter_after(change, id, was.reporter), now)
    }
  }

  var after = copy stories
  ids = stories.ids()
  for at, id in ids {
    invariant every other: Id<Story> {
      if stories.get(other) is some(was) {
        after.at(other)
          == if ids[..at].has(other) {
            was.handed_to(reporter_after(change, other, was.reporter), now)
          } else {
            was
          }
      }
    }

    edit story = after.at(id)
    if change.takers.get(id) is some(taker) {
      story.hand_to(taker, now)
    } else if story.reporter == change.leaver {
      story.hand_to(none, now)
    }
  }

  after
}

pub fn Board.unassign(edit self, story: Id<Story>, now: Minute) {
  require @stories.has(story)
  claim changes_only_story(old self, self, story, (old @stories).at(story).handed_to(none, now))

  @stories.at(story).hand_to(none, now)
}

// For loading a saved board, whose reporters may have fallen behind since they took their stories.
pub fn Board.restore_reporter(edit self, story: Id<Story>, reporter: Id<Reporter>) {
  require @stories.has(story) and @reporters.has(reporter) and @stories.at(story).count is none
  claim changes_only_story(old self, self, story, Story { ..(old @stories).at(story), reporter })

  @stories.at(story).reporter = reporter
}
