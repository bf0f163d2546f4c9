// Counts a story's hours down while it's being worked on.
//
// Time passing changes nothing on the board. What's left is worked out from the story's count and
// the minute, so it's the same whether or not the board stayed open.
part of board

fn Story.minutes_worked(self, now: Minute) -> Size {
  count = @count else return 0
  max(min(now, count.end) - count.start, 0)
}

// The board can't know that a story is finished, so this stops at one minute.
pub fn Story.work_left(self, now: Minute) -> Work { max(@brief.work - @minutes_worked(now), 1) }

pub fn Story.has_run_out(self, now: Minute) -> Bool {
  @brief.ran_out or @minutes_worked(now) >= @brief.work
}

pub fn Story.job(self, now: Minute) -> Job {
  Job { deadline: @brief.deadline, work: @work_left(now) }
}

pub fn Story.is_running(self, now: Minute) -> Bool { @count is some(count) and now < count.end }

// Counts from this minute to the end of the shift. A clock that was set back may show a time before
// the shift, and then the count waits for it.
fn Story.start_count(edit self, shift: Shift, now: Minute) {
  require now < shift.end

  @count = Count { start: max(now, shift.start), end: shift.end }
}

fn Story.pause(edit self, now: Minute) {
  (@brief.work, @brief.ran_out) = (@work_left(now), @has_run_out(now))
  @count = none
}

fn Story.hand_to(edit self, reporter: Id<Reporter>?, now: Minute) {
  if reporter == @reporter { return }
  @pause(now)
  @reporter = reporter
}

// A paused story keeps what's left, and its mark if its hours have run out.
pub spec fn Story.paused(self, now: Minute) -> Story {
  Story {
    ..self,
    brief: Brief { ..@brief, work: @work_left(now), ran_out: @has_run_out(now) },
    count: none,
  }
}

// A story pauses when it changes hands, and not otherwise.
pub spec fn Story.handed_to(self, reporter: Id<Reporter>?, now: Minute) -> Story {
  if reporter == @reporter { self } else { Story { ..@paused(now), reporter } }
}

// Returns the story that a reporter is working on, or was when their shift ended.
fn Board.story_with_count(self, reporter: Id<Reporter>) -> Id<Story>? {
  @stories.ids()
    .first_where(id => @stories.at(id).reporter == reporter and @stories.at(id).count is not none)
}

pub fn Board.reporters_with_story_running(self, now: Minute) -> Set<Id<Reporter>> {
  Set.of(@stories.values.filter_map(story => if story.is_running(now) {
    story.reporter
  } else {
    none
  }))
}

// The story counts from this minute, its reporter's others are paused, and that's all.
pub spec fn is_started(before: Board, after: Board, started: Id<Story>, now: Minute) -> Bool {
  before.stories.get(started)?.reporter is some(reporter)
    and identical(after.reporters, before.reporters)
    and identical(after.editors, before.editors)
    and every id: Id<Story> {
      after.stories.get(id) == before.stories.get(id).map(story => if id == started {
        Story { ..story.paused(now), count: before.rest_of_shift(reporter, now) }
      } else if story.reporter == reporter {
        story.paused(now)
      } else {
        story
      })
    }
}

// A reporter works on one story at a time, so this pauses any other.
pub fn Board.start(edit self, story: Id<Story>, now: Minute) {
  require @stories.get(story)?.reporter is some(id) and @reporters.at(id).shift.includes(now)
  claim is_started(old self, self, story, now)

  reporter = @stories.at(story).reporter else panic("a story that's started has a reporter")
  if @story_with_count(reporter) is some(other) { @pause(other, now) }
  @stories.at(story).start_count(@reporters.at(reporter).shift, now)
}

pub fn Board.pause(edit self, story: Id<Story>, now: Minute) {
  require @stories.has(story)
  claim changes_only_story(old self, self, story, (old @stories).at(story).paused(now))

  @stories.at(story).pause(now)
}

// The story has these hours, which count from this minute if it was running, and that's all.
pub spec fn is_given_hours(
  before: Board,
  after: Board,
  id: Id<Story>,
  work: Work,
  now: Minute,
) -> Bool {
  before.stories.get(id) is some(was) and changes_only_story(before, after, id, Story {
    ..was,
    brief: Brief { ..was.brief, work, ran_out: false },
    count: if was.is_running(now) { before.rest_of_shift(was.reporter, now) } else { none },
  })
}

// The reporter has this shift, and their stories have what they had left. One goes on running if
// the shift includes this minute. Nothing else changes.
pub spec fn is_given_shift(
  before: Board,
  after: Board,
  reporter: Id<Reporter>,
  shift: Shift,
  now: Minute,
) -> Bool {
  before.reporters.get(reporter) is some(was)
    and differs_only_at(before.reporters.by_id, after.reporters.by_id, reporter, Reporter {
      ..was,
      shift,
    })
    and identical(after.editors, before.editors)
    and every id: Id<Story> {
      after.stories.get(id) == before.stories.get(id).map(story => if story.reporter != reporter {
        story
      } else if story.is_running(now) and shift.start <= now < shift.end {
        Story { ..story.paused(now), count: after.rest_of_shift(reporter, now) }
      } else {
        story.paused(now)
      })
    }
}

spec fn Board.rest_of_shift(self, reporter: Id<Reporter>?, now: Minute) -> Count? {
  shift = (try @reporters.get(try reporter)).shift
  if now < shift.end { Count { start: max(now, shift.start), end: shift.end } } else { none }
}

// Sets what's left as of this minute. A running story goes on running.
pub fn Board.set_work(edit self, story: Id<Story>, work: Work, now: Minute) {
  require @stories.has(story)
  claim is_given_hours(old self, self, story, work, now)

  edit changed = @stories.at(story)
  was_running = changed.is_running(now)
  changed.pause(now)
  changed.brief.ran_out = false
  changed.brief.work = work
  if was_running and changed.reporter is some(reporter) {
    changed.start_count(@reporters.at(reporter).shift, now)
  }
}

// The minutes so far are counted by the old shift. A story runs on only if the new one includes
// this minute.
pub fn Board.set_shift(edit self, reporter: Id<Reporter>, shift: Shift, now: Minute) {
  require @reporters.has(reporter)
  claim is_given_shift(old self, self, reporter, shift, now)

  if @story_with_count(reporter) is some(id) {
    edit story = @stories.at(id)
    runs_on = story.is_running(now) and shift.includes(now)
    story.pause(now)
    if runs_on { story.start_count(shift, now) }
  }

  @reporters.at(reporter).shift = shift
}
