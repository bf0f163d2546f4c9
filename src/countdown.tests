import ./board { Board }
import ./outlook { Outlook }
import ./sample { at }

fn left(desk: Board, title: Str, now: Int) -> (Int, Bool) {
  story = desk.stories.at(sample.story(desk, title))
  (story.work_left(now), story.is_running(now))
}

// Ann begins the 90 minutes of "Council budget" at 10:00.
fn working() -> Board {
  var desk = sample.desk()
  desk.start(sample.story(desk, "Council budget"), at(10))
  desk
}

test "a running story falls by a minute each minute, and a paused one keeps what's left" {
  var desk = working()
  expect left(desk, "Council budget", at(10)) == (90, true)
  expect left(desk, "Council budget", at(10, 20)) == (70, true)
  desk.pause(sample.story(desk, "Council budget"), at(10, 20))
  expect left(desk, "Council budget", at(11)) == (70, false)
}

test "starting a story pauses its reporter's other, and nobody else's" {
  var desk = working()
  desk.start(sample.story(desk, "School strike"), at(10))
  desk.start(sample.story(desk, "Mayor profile"), at(10, 20))
  expect left(desk, "Council budget", at(10, 30)) == (70, false)
  expect left(desk, "Mayor profile", at(10, 30)) == (230, true)
  expect left(desk, "School strike", at(10, 30)) == (30, true)
}

test "the count stops when the shift ends" {
  var desk = sample.desk()
  desk.start(sample.story(desk, "School strike"), at(12, 40))
  expect left(desk, "School strike", at(12, 59)) == (41, true)
  expect left(desk, "School strike", each(at(13), at(36))) == (40, false)
}

test "a clock that's set back returns no more than was counted" {
  expect left(working(), "Council budget", each(at(9, 59), at(8), 0)) == (90, true)
}

test "someone who works to plan stays on time" {
  var desk = sample.desk()
  desk.start(sample.story(desk, "Harbor fire"), at(10))
  expect Outlook(desk, at(10, 59)).rows.all(row => row.status is :on_time)
}
