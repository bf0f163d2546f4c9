// What the passing of time does to a board, and what it never does.
part of board

// The count, a minute at a time. It falls only while the story is running, and waits if the clock
// has been set back to before its count.
pub proof fn counts_by_the_minute(story: Story, now: Minute, next: Minute) {
  require next == now + 1

  spec is_counting = story.is_running(now) and story.count is some(count) and count.start <= now
  claim story.work_left(next)
    == story.work_left(now) - if is_counting and story.work_left(now) > 1 { 1 } else { 0 }
  claim story.has_run_out(next)
    == (story.has_run_out(now) or (is_counting and story.work_left(now) == 1))
  claim story.is_running(next) == (story.is_running(now) and story.count?.end != next)
}

// A story has the hours that it was given until its count begins, and never more, whatever the
// clock shows.
pub proof fn never_gains(story: Story, now: Minute) {
  claim story.work_left(now) <= story.brief.work
  claim if story.count is none or story.count is some(count) and now <= count.start {
    story.work_left(now) == story.brief.work and story.has_run_out(now) == story.brief.ran_out
  }

  claim if story.has_run_out(now) { story.work_left(now) == 1 }
}

// A minute takes at most one minute off a reporter's work, and none unless they're on shift with a
// story running.
pub proof fn a_minute_takes_at_most_one(desk: Board, id: Id<Reporter>, now: Minute, next: Minute) {
  require desk.reporters.has(id) and next == now + 1

  spec shift = desk.reporters.at(id).shift
  spec taken = work_of(desk.stories.values, id, now) - work_of(desk.stories.values, id, next)
  claim 0 <= taken <= 1
  claim if taken > 0 {
    shift.start <= now < shift.end
      and any story in desk.stories.values { story.reporter == id and story.is_running(now) }
  }

  spec stories = desk.stories.values
  prove every at, story in stories { desk.stories.get(desk.stories.id_at(at)) == story }

  one_falls(stories, id, now, next)
}

spec fn falls(story: Story, reporter: Id<Reporter>, now: Minute, next: Minute) -> Bool {
  story.reporter == reporter and story.work_left(next) != story.work_left(now)
}

spec fn work_of(stories: [Story], reporter: Id<Reporter>, now: Minute) -> Int {
  stories.sum(story => if story.reporter == reporter { story.work_left(now) } else { 0 })
}

proof fn one_falls(stories: [Story], id: Id<Reporter>, now: Minute, next: Minute) {
  require next == now + 1
  require every at, story in stories {
    every other in 0..at {
      not (falls(story, id, now, next) and falls(stories[other], id, now, next))
    }
  }

  claim work_of(stories, id, now) - work_of(stories, id, next)
    == if any story in stories { falls(story, id, now, next) } { 1 } else { 0 }

  if not stories.is_empty() { one_falls(stories[..stories.size - 1], id, now, next) }
}

// While someone works on their earliest-due story and its hours haven't run out, time passing puts
// none of their stories further behind.
pub proof fn working_in_order_keeps_up(
  desk: Board,
  id: Id<Reporter>,
  running: Id<Story>,
  now: Minute,
  later: Minute,
  deadline: Minute,
) {
  require desk.reporters.has(id) and desk.stories.get(running)?.reporter == id
  require desk.stories.at(running).count is some(count) and count.start <= now <= later
  require not desk.stories.at(running).has_run_out(later)
  require desk.stories.at(running).brief.deadline <= deadline

  spec shift = desk.reporters.at(id).shift
  claim capacity.spare(shift, jobs_of(desk.stories, id, later), later, deadline)
    >= capacity.spare(shift, jobs_of(desk.stories, id, now), now, deadline)
}
