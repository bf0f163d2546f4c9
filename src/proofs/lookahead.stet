// Why no plan places more jobs than the lookahead says. Any plan can be followed down the line of
// reporters, one job at a time, and the table is never further along than it is.
part of planner

spec fn Progress.is_within(self, reporter: Int, minutes: Int) -> Bool {
  @reporter < reporter or (@reporter == reporter and @minutes <= minutes)
}

// A plan that was at least as far along as `before`, and then takes this job, is at least this far.
spec fn Progress.keeps_up(self, before: Progress, step: Step) -> Bool {
  every reporter in 0..step.rooms.size {
    every minutes: Size {
      if before.is_within(reporter, minutes) and minutes + step.work <= step.rooms[reporter] {
        @is_within(reporter, minutes + step.work)
      }
    }
  }
}

spec fn is_covered(
  steps: [Step],
  least: [Progress],
  set: JobSet,
  job: Int,
  found: Progress,
) -> Bool {
  if 0 <= job < min(steps.size, lookahead_limit) and has_job(set, job) {
    without_job(set, job) < least.size and found.keeps_up(least[without_job(set, job)], steps[job])
  }
}

spec fn is_table(steps: [Step], least: [Progress], reporter_count: Int, most: Int) -> Bool {
  most >= 0 and least.size > 0 and least[0].is_within(0, 0) and every set: JobSet {
    if set < least.size {
      (least[set].reporter >= reporter_count or set.count_ones() <= most)
        and every job in 0..steps.size { is_covered(steps, least, set, job, least[set]) }
    }
  }
}

// Whether a plan has given out this job by the time that `turn` has had their share of the first
// `done` jobs.
spec fn is_given(rival: [Size?], job: Int, turn: Int, done: Int) -> Bool {
  0 <= job < rival.size
    and rival[job] is some(taker)
    and (taker < turn or (taker == turn and job < done))
}

// Those jobs, among the first `size`.
spec fn given_set(rival: [Size?], turn: Int, done: Int, size: Int) -> JobSet {
  if size <= 0 or size > lookahead_limit { return 0 }
  before = given_set(rival, turn, done, size - 1)
  if is_given(rival, size - 1, turn, done) { before | (JobSet(1) << (size - 1)) } else { before }
}

proof fn with_job(set: JobSet, job: Bit) {
  spec more = set | (JobSet(1) << job)
  claim has_job(more, job)
  claim if not has_job(set, job) { without_job(more, job) == set }
  claim if set < JobSet(1) << job { not has_job(set, job) and more < JobSet(1) << (job + 1) }
  claim if not has_job(set, job) { more.count_ones() == set.count_ones() + 1 }
}

proof fn given_set_is_small(rival: [Size?], turn: Int, done: Int, size: Int) {
  require 0 <= size <= lookahead_limit
  claim given_set(rival, turn, done, size) < JobSet(1) << size

  if size > 0 { given_set_is_small(rival, turn, done, size - 1) }
}

proof fn one_more_given(rival: [Size?], turn: Int, done: Bit, size: Int) {
  require 0 <= size <= lookahead_limit and done < rival.size

  spec before = given_set(rival, turn, done, size)
  claim not has_job(before, done) or not rival[done] == turn
  claim given_set(rival, turn, done + 1, size)
    == if done < size and rival[done] == turn { before | (JobSet(1) << done) } else { before }

  if size > 0 { one_more_given(rival, turn, done, size - 1) }
}

proof fn next_turn(rival: [Size?], turn: Int, size: Int) {
  claim given_set(rival, turn + 1, 0, size) == given_set(rival, turn, rival.size, size)
  claim given_set(rival, 0, 0, size) == 0

  if size > 0 { next_turn(rival, turn, size - 1) }
}

proof fn table_keeps_up(
  steps: [Step],
  least: [Progress],
  reporter_count: Int,
  most: Int,
  rival: [Size?],
  turn: Int,
  done: Int,
) {
  require steps.size <= lookahead_limit and least.size == JobSet(1) << steps.size
  require is_table(steps, least, reporter_count, most)
  require rival.size == steps.size and is_in_room(steps, rival)
  require 0 <= turn and 0 <= done <= steps.size

  spec set = given_set(rival, turn, done, steps.size)
  claim set < least.size and least[set].is_within(turn, given_on(steps, rival[..done], turn))

  decreases (turn, done)

  given_set_is_small(rival, turn, done, steps.size)
  if done > 0 {
    table_keeps_up(steps, least, reporter_count, most, rival, turn, done - 1)
    one_more_given(rival, turn, done - 1, steps.size)
    with_job(given_set(rival, turn, done - 1, steps.size), done - 1)
    start_is_in_room(steps, rival, done)
    prove is_covered(steps, least, set, done - 1, least[set])
  } else {
    next_turn(rival, turn - 1, steps.size)
    if turn > 0 {
      table_keeps_up(steps, least, reporter_count, most, rival, turn - 1, steps.size)
    }
  }
}

proof fn all_are_given(steps: [Step], rival: [Size?], reporter_count: Int, size: Int) {
  require every step in steps { step.rooms.size == reporter_count }
  require rival.size == steps.size and is_in_room(steps, rival)
  require 0 <= size <= rival.size <= lookahead_limit
  claim given_set(rival, reporter_count - 1, rival.size, size).count_ones()
    == placed_on(rival[..size])

  if size > 0 {
    all_are_given(steps, rival, reporter_count, size - 1)
    start_is_in_room(steps, rival, size)
    given_set_is_small(rival, reporter_count - 1, rival.size, size - 1)
    with_job(given_set(rival, reporter_count - 1, rival.size, size - 1), size - 1)
  }
}

proof fn table_is_limit(steps: [Step], least: [Progress], reporter_count: Size, most: Int) {
  require steps.size <= lookahead_limit and least.size == JobSet(1) << steps.size
  require every step in steps { step.rooms.size == reporter_count }
  require is_table(steps, least, reporter_count, most)
  claim is_unbeaten(steps, [], most)

  prove every rival: List<Size?> {
    if rival.size == steps.size and is_in_room(steps, rival) { placed_on(rival) <= most }
  } by {
    all_are_given(steps, rival, reporter_count, steps.size)
    next_turn(rival, -1, steps.size)
    if reporter_count > 0 {
      table_keeps_up(steps, least, reporter_count, most, rival, reporter_count - 1, steps.size)
    }
  }
}

// `rest` is the steps after this path, with only the room that the path has left.
spec fn is_rest(rest: [Step], steps: [Step], path: [Size?]) -> Bool {
  path.size + rest.size == steps.size and every at, step in rest {
    step.work == steps[path.size + at].work
      and step.rooms.size == steps[path.size + at].rooms.size
      and every taker, room in step.rooms {
        room == steps[path.size + at].rooms[taker] - given_on(steps, path, taker)
      }
  }
}

proof fn rest_is_in_room(rest: [Step], steps: [Step], rival: [Size?], at: Int) {
  require 0 <= at <= rival.size and is_rest(rest, steps, rival[..at]) and is_in_room(steps, rival)
  claim is_in_room(rest, rival[at..])
  claim every taker: Int {
    given_on(steps, rival, taker)
      == given_on(steps, rival[..at], taker) + given_on(rest, rival[at..], taker)
  }

  if at < rival.size { rest_is_in_room(rest, steps, rival[..rival.size - 1], at) }
}

proof fn rest_is_limit(rest: [Step], steps: [Step], path: [Size?], count: Int) {
  require is_rest(rest, steps, path) and is_unbeaten(rest, [], count)
  claim is_unbeaten(steps, path, placed_on(path) + count)

  prove every rival: List<Size?> {
    if rival.size == steps.size and is_in_room(steps, rival) and rival[..path.size] == path {
      placed_on(rival) <= placed_on(path) + count
    }
  } by {
    rest_is_in_room(rest, steps, rival, path.size)
  }
}
