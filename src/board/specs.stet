// The terms that claims about the board are written in. No code calls these, so that a slip in the
// code can't change what it's checked against.
part of board

// This id now finds this value, or none, and every other id finds what it did before.
spec fn differs_only_at<T>(before: IdMap<T>, after: IdMap<T>, id: Id<T>, value: T?) -> Bool {
  every other: Id<T> {
    identical(after.get(other), if other == id { value } else { before.get(other) })
  }
}

pub spec fn changes_only_story(before: Board, after: Board, id: Id<Story>, story: Story?) -> Bool {
  differs_only_at(before.stories, after.stories, id, story)
    and identical(after.reporters, before.reporters)
    and identical(after.editors, before.editors)
}

pub spec fn changes_only_reporter(
  before: Board,
  after: Board,
  id: Id<Reporter>,
  reporter: Reporter?,
) -> Bool {
  differs_only_at(before.reporters.by_id, after.reporters.by_id, id, reporter)
    and identical(after.stories, before.stories)
    and identical(after.editors, before.editors)
}

pub spec fn changes_only_editor(
  before: Board,
  after: Board,
  id: Id<Editor>,
  editor: Editor?,
) -> Bool {
  differs_only_at(before.editors.by_id, after.editors.by_id, id, editor)
    and identical(after.stories, before.stories)
    and identical(after.reporters, before.reporters)
}

pub spec fn Board.has_editor_like(self, name: Str) -> Bool {
  any id: Id<Editor> {
    @editors.get(id) is some(editor) and appearance(editor.name) == appearance(name)
  }
}

pub spec fn Board.has_reporter_like(self, name: Str) -> Bool {
  any id: Id<Reporter> {
    @reporters.get(id) is some(reporter) and appearance(reporter.name) == appearance(name)
  }
}

// Each story has the reporter that the reassignment gives it, any leaver has gone, and that's all.
pub spec fn is_reassigned(before: Board, after: Board, change: Reassignment, now: Minute) -> Bool {
  identical(after.editors, before.editors)
    and every id: Id<Reporter> {
      identical(
        after.reporters.get(id),
        if id == change.leaver { none } else { before.reporters.get(id) },
      )
    }
    and every id: Id<Story> {
      identical(
        after.stories.get(id),
        before.stories.get(id)
          .map(was => was.handed_to(reporter_after(change, id, was.reporter), now)),
      )
    }
}

pub spec fn reporter_after(
  change: Reassignment,
  story: Id<Story>,
  was: Id<Reporter>?,
) -> Id<Reporter>? {
  if change.takers.has(story) {
    change.takers.get(story)
  } else if was == change.leaver {
    none
  } else {
    was
  }
}

// Everyone who receives a story could finish all of their work in time.
pub spec fn Board.is_in_time(self, change: Reassignment, now: Minute) -> Bool {
  every _, taker in change.takers {
    @reporters.get(taker) is some(reporter)
      and is_feasible(reporter.shift, jobs_of(reassigned(@stories, change, now), taker, now), now)
  }
}

// The story is on the board once more, and isn't running. It has its reporter just if they're on
// the desk and could finish it with all of their other work. Nothing else changes.
pub spec fn is_put_back(before: Board, after: Board, cut: Story, now: Minute) -> Bool {
  job = Job { deadline: cut.brief.deadline, work: cut.brief.work }
  has_time = cut.reporter is some(id)
    and before.reporters.get(id)?.shift is some(shift)
    and is_feasible(shift, jobs_of(before.stories, id, now) + [job], now)

  story = Story {
    brief: cut.brief,
    editor: cut.editor,
    reporter: if has_time { cut.reporter } else { none },
  }

  any id: Id<Story> {
    not before.stories.has(id) and changes_only_story(before, after, id, story)
  }
}

pub spec fn jobs_of(stories: IdMap<Story>, reporter: Id<Reporter>, now: Minute) -> [Job] {
  stories.values
    .filter(story => story.reporter == reporter)
    .map(story => Job { deadline: story.brief.deadline, work: story.work_left(now) })
}

// Everyone but the leaver has a workload, with their own shift and just the stories that name them.
pub spec fn Board.are_workloads(
  self,
  loads: Map<Id<Reporter>, Workload>,
  stories: IdMap<Story>,
  leaver: Id<Reporter>?,
  now: Minute,
) -> Bool {
  every id: Id<Reporter> {
    loads.has(id) == (@reporters.has(id) and id != leaver)
      and if loads.get(id) is some(load) {
        load.shift == @reporters.at(id).shift
          and load.jobs == jobs_of(stories, id, now)
          and load.now == now
      }
  }
}

// The same people have the same shifts and the same work, which is due at the same times.
pub spec fn has_same_hours(before: Board, after: Board, now: Minute) -> Bool {
  every id: Id<Reporter> {
    after.reporters.get(id)?.shift == before.reporters.get(id)?.shift
  } and every id: Id<Story> { assignment(after, id, now) == assignment(before, id, now) }
}

spec fn assignment(desk: Board, id: Id<Story>, now: Minute) -> (Id<Reporter>, Minute, Work)? {
  story = try desk.stories.get(id)
  (try story.reporter, story.brief.deadline, story.work_left(now))
}
