import ./board { Board, Reassignment }
import ./capacity { Shift }
import ./outlook { Outlook }
import ./sample { at }

fn left(desk: Board, title: Str, now: Int) -> (Int, Bool) {
  story = desk.stories.at(sample.story(desk, title))
  (story.work_left(now), story.is_running(now))
}

// Ann begins the 90 minutes of "Council budget" at 10:00.
fn working() -> Board {
  var desk = sample.desk()
  desk.start(sample.story(desk, "Council budget"), at(10))
  desk
}

test "a running story falls by a minute each minute, and a paused one keeps what's left" {
  var desk = working()
  expect left(desk, "Council budget", at(10)) == (90, true)
  expect left(desk, "Council budget", at(10, 20)) == (70, true)
  desk.pause(sample.story(desk, "Council budget"), at(10, 20))
  expect left(desk, "Council budget", at(11)) == (70, false)
}

test "starting a story pauses its reporter's other, and nobody else's" {
  var desk = working()
  desk.start(sample.story(desk, "School strike"), at(10))
  desk.start(sample.story(desk, "Mayor profile"), at(10, 20))
  expect left(desk, "Council budget", at(10, 30)) == (70, false)
  expect left(desk, "Mayor profile", at(10, 30)) == (230, true)
  expect left(desk, "School strike", at(10, 30)) == (30, true)
}

test "the count stops when the shift ends" {
  var desk = sample.desk()
  desk.start(sample.story(desk, "School strike"), at(12, 40))
  expect left(desk, "School strike", at(12, 59)) == (41, true)
  expect left(desk, "School strike", each(at(13), at(36))) == (40, false)
}

test "a clock that's set back returns no more than was counted" {
  expect left(working(), "Council budget", each(at(9, 59), at(8), 0)) == (90, true)
}

test "someone who works to plan stays on time" {
  var desk = sample.desk()
  desk.start(sample.story(desk, "Harbor fire"), at(10))
  expect Outlook(desk, at(10, 59)).rows.all(row => row.status is :on_time)
}

fn give_budget_to(edit desk: Board, key: Text, now: Int) {
  takers = Map.of_pairs([(sample.story(desk, "Council budget"), sample.reporter(desk, key))])
  desk.reassign(Reassignment { takers }, now)
}

test "a story pauses when it's unassigned, handed over or left behind" {
  var desk = working()
  match each("unassigned", "handed over", "left behind") {
    "unassigned" => desk.unassign(sample.story(desk, "Council budget"), at(10, 40))
    "handed over" => give_budget_to(edit desk, "cy", at(10, 40))
    else => desk.reassign(
      Reassignment { takers: Map(), leaver: sample.reporter(desk, "ann") },
      at(10, 40),
    )
  }

  expect left(desk, "Council budget", at(11)) == (50, false)
}

test "new hours count from their own minute, and neither start nor pause a story" {
  var desk = working()
  for title in ["Council budget", "Mayor profile"] {
    desk.set_work(sample.story(desk, title), 45, at(10, 20))
  }

  expect left(desk, "Council budget", at(10, 30)) == (35, true)
  expect left(desk, "Mayor profile", at(10, 30)) == (45, false)
}

test "new hours that are set while the clock shows a time before the shift wait for it" {
  var desk = working()
  desk.set_work(sample.story(desk, "Council budget"), 45, at(8))
  expect left(desk, "Council budget", at(9, 5)) == (40, true)
}

fn set_anns_shift(edit desk: Board, start: Int, end: Int, now: Int) {
  desk.set_shift(sample.reporter(desk, "ann"), Shift { start, end }, now)
}

test "a new shift keeps a story running just if it includes the present minute" {
  var desk = working()
  (start, end, expected) = each(
    (at(10, 20), at(17), (50, true)),
    (at(9), at(10, 21), (69, false)),
    (at(10, 21), at(17), (70, false)),
    (at(9), at(10, 20), (70, false)),
    (at(9), at(10, 5), (70, false)),
  )
  set_anns_shift(edit desk, start, end, at(10, 20))
  expect left(desk, "Council budget", at(10, 40)) == expected
}

test "once a shift has ended, neither a longer one nor new hours restart its story" {
  var desk = working()
  set_anns_shift(edit desk, at(9), at(10, 30), at(10))
  if each(false, true) {
    desk.set_work(sample.story(desk, "Council budget"), 60, at(10, 30))
  }

  set_anns_shift(edit desk, at(9), at(17), at(10, 30))
  expect left(desk, "Council budget", at(11)) == (60, false)
}

test "hours that run out stay at one minute, through a pause, a handover and a restart" {
  var desk = working()
  budget = sample.story(desk, "Council budget")
  expect not desk.stories.at(budget).has_run_out(at(11, 29))
  expect desk.stories.at(budget).has_run_out(at(11, 30))
  expect left(desk, "Council budget", each(at(11, 29), at(11, 30), at(16))) == (1, true)

  desk.pause(budget, at(11, 30))
  give_budget_to(edit desk, "cy", at(11, 31))
  desk.start(budget, at(11, 32))
  expect desk.stories.at(budget).has_run_out(at(11, 32))

  desk.set_work(budget, 1, at(11, 32))
  expect not desk.stories.at(budget).has_run_out(at(11, 32))
}
