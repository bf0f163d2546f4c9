import ./sample { at }

test "a board reads back, with its notes and a reporter who has fallen behind" {
  var desk = sample.desk()
  fire = sample.story(desk, "Harbor fire")
  desk.set_brief(fire, Brief {
    title: "Harbor fire",
    deadline: at(8),
    work: 600,
    notes: "Call \"Zoë\"\n",
  })

  desk.unassign(sample.story(desk, "School strike"), at(10))

  again = decode(encode(desk).bytes).desk
  expect again.stories.values == desk.stories.values
  expect again.reporters.by_id.values == desk.reporters.by_id.values
  expect again.editors.by_id.values == desk.editors.by_id.values
}

test "any story reads back" (brief: Brief, name: Name, shift: Shift) {
  var desk = Board.new()
  story = desk.add_story(brief, desk.add_editor(Editor { name }))
  desk.restore_reporter(story, desk.add_reporter(Reporter { name, shift }))
  expect decode(encode(desk).bytes).desk.stories.values == desk.stories.values
}

fn problem_after(before: Str, after: Str) -> Text {
  _ = decode(encode(sample.desk()).replace(before, after).bytes) catch Damaged(damage) {
    return damage.reason
  }

  "none"
}

test "a file that breaks a rule is refused, with the reason" {
  expect problem_after(`"editor": "Edna"`, `"editor": "Max"`)
    == "Harbor fire names Max, who isn't an editor"
  expect problem_after(`"name": "Bo"`, `"name": "Max"`)
    == "School strike names Bo, who isn't a reporter"
  expect problem_after(`"Cy"`, `"ann"`) == "two reporters are called ann"
  expect problem_after(`"Eli"`, `"Edna"`) == "two editors are called Edna"
  expect problem_after("T17:", "T09:") == "Ann's shift doesn't end after it starts"
  expect problem_after("2027", "1927").contains("out of range")
  expect problem_after(`"minutes": 60`, `"minutes": 0`).contains("minutes")
  expect problem_after(`"notes"`, `"remarks"`).contains("isn't known to this version")
}

fn fire_after(before: Str, after: Str) -> Brief {
  decode(encode(sample.desk()).replace(before, after).bytes).desk.stories.values[0].brief
}

test "a story has run out only while it's saved with one minute" {
  expect fire_after(`"minutes": 60`, `"minutes": 1, "ran_out": true`).ran_out
  expect not fire_after(`"minutes": 60`, `"minutes": 1, "ran_out": false`).ran_out
  expect not fire_after(`"minutes": 60`, `"minutes": 1`).ran_out
  expect not fire_after(`"minutes": 60`, `"minutes": 30, "ran_out": true`).ran_out
}

test "a board with nothing running is saved as earlier versions saved it" {
  expect not encode(sample.desk()).contains("running_since")
  expect not encode(sample.desk()).contains("ran_out")
}

test "running stories read back" {
  var desk = sample.desk()
  desk.start(sample.story(desk, "Harbor fire"), at(9))
  desk.start(sample.story(desk, "Council budget"), at(10, 30))
  desk.start(sample.story(desk, "School strike"), at(12, 59))
  expect decode(encode(desk).bytes).desk.stories.values == desk.stories.values
}

fn running_since(time: Str) -> Text { "\"running_since\": \"2027-01-07T{time}:00Z\"" }

test "a running story with no reporter is refused, and so are two for one reporter" {
  running = running_since(each("08:00", "10:00", "18:00"))
  expect problem_after(`"reporter": "Bo"`, running)
    == "School strike is running, but has no reporter"
  expect problem_after(`"reporter": "Ann"`, "\"reporter\": \"ann\", {running}")
    == "Ann has two stories running"
}

test "minutes outside the shift don't count, whenever a file says that a story was started" {
  (since, now, expected) =
    each(("07:00", at(9, 10), (50, true)), ("13:00", at(13, 10), (60, false)))
  file = encode(sample.desk())
    .replace(`"reporter": "Bo"`, "\"reporter\": \"Bo\", {running_since(since)}")
  strike = decode(file.bytes).desk.stories.values[3]
  expect (strike.work_left(now), strike.is_running(now)) == expected
}
