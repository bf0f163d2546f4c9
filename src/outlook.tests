import ./sample { at }

fn statuses(desk: Board, now: Minute) -> List<Status> {
  Outlook(desk, now).rows.map(row => row.status)
}

test "stories are listed by deadline, and fall short as time passes" {
  desk = sample.desk()
  titles = Outlook(desk, at(10)).rows.map(row => desk.stories.at(row.story).brief.title)
  expect titles == ["Harbor fire", "School strike", "Council budget", "Mayor profile"]
  expect statuses(desk, at(10)) == [:on_time, :on_time, :on_time, :on_time]
  expect statuses(desk, at(10, 31)) == [:short(31), :on_time, :short(1), :short(1)]
}

test "a story with no reporter is flagged from the minute that nobody can take it" {
  var desk = sample.desk()
  desk.unassign(sample.story(desk, "Harbor fire"), at(10))
  expect statuses(desk, at(10))[0] == :open
  expect statuses(desk, at(10, 1))[0] == :no_taker
}

test "a story whose hours have run out asks for a check-in, unless it's short" {
  var desk = sample.desk()
  desk.start(sample.story(desk, "School strike"), at(10))
  expect statuses(desk, at(10, 59))[1] == :on_time
  expect statuses(desk, at(11))[1] == :check_in and Status.check_in.is_flagged()
  expect statuses(desk, at(12))[1] == :short(1)
}
