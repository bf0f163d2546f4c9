// Counts a story's hours down while it's being worked on.
//
// Time passing changes nothing on the board. What's left is worked out from the story's stint and
// the minute, so it's the same whether or not the board stayed open.
part of board

fn Story.minutes_worked(self, now: Minute) -> Size {
  stint = @stint else return 0
  stint.minutes_left(stint.start, now)
}

// The board can't know that a story is finished, so this stops at one minute.
pub fn Story.work_left(self, now: Minute) -> Work { max(@brief.work - @minutes_worked(now), 1) }

pub fn Story.job(self, now: Minute) -> Job {
  Job { deadline: @brief.deadline, work: @work_left(now) }
}

pub fn Story.is_running(self, now: Minute) -> Bool { @stint is some(stint) and now < stint.end }

fn Story.pause(edit self, now: Minute) {
  @brief.work = @work_left(now)
  @stint = none
}

// Returns the story that a reporter is working on, or was when their shift ended.
fn Board.story_in_hand(self, reporter: Id<Reporter>) -> Id<Story>? {
  @stories.ids()
    .first_where(id => @stories.at(id).reporter == reporter and @stories.at(id).stint is not none)
}

// A reporter works on one story at a time, so this pauses any other.
pub fn Board.start(edit self, story: Id<Story>, now: Minute) {
  require @stories.get(story)?.reporter is some(id) and @reporters.at(id).shift.includes(now)

  reporter = @stories.at(story).reporter else panic("a story that's started has a reporter")
  if @story_in_hand(reporter) is some(other) { @pause(other, now) }
  @stories.at(story).stint = Shift { start: now, end: @reporters.at(reporter).shift.end }
}

pub fn Board.pause(edit self, story: Id<Story>, now: Minute) {
  require @stories.has(story)

  @stories.at(story).pause(now)
}
