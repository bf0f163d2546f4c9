// Makes, adjusts and accepts proposals, first by calls and then from the keyboard.
import server/scenarios { move_clock, wait }
import ./board { Brief, Editor }
import ./capacity { Shift }
import ./driver { Driver, down, escape, newsroom, shows }
import ./main
import ./outlook { Status }
import ./sample { at }
import ./scenes { open_budget, press, restart, screen, set_clock, start_board }

fn summary(proposed: Proposal, desk: Board, now: Minute) -> List<(Text, Status)> {
  proposed.outlook(desk, now).rows.map(
    row => (
      if proposed.takers.get(row.story) is some(id) { desk.reporters.at(id).name } else { "" },
      row.status,
    )
  )
}

test "the proposal places what it can, flags the rest, and is accepted" {
  var desk = sample.desk()
  proposed = Proposal(desk, sample.reporter(desk, "ann"), at(10))
  expect summary(proposed, desk, at(10)) == [("Bo", :on_time), ("Cy", :on_time), ("", :no_taker)]
  desk.reassign(proposed.reassignment(), at(10))
}

test "an adjustment that overloads someone shows by how much, and is refused" {
  var desk = sample.desk(), proposed = Proposal(desk, sample.reporter(desk, "ann"), at(10))
  proposed.set_taker(sample.story(desk, "Harbor fire"), sample.reporter(desk, "cy"))
  expect summary(proposed, desk, at(10))[..2] == [("Cy", :short(30)), ("Cy", :short(30))]
  expect desk.reassign(proposed.reassignment(), at(10)) fails board.Overloaded { .. }
}

test "a change to the board is planned for again, unless the editor has made choices" {
  var desk = sample.desk(), untouched = Proposal(desk, sample.reporter(desk, "ann"), at(10))
  var adjusted = copy untouched
  adjusted.set_taker(sample.story(desk, "Harbor fire"), none)

  profile = sample.story(desk, "Mayor profile")
  desk.set_brief(profile, Brief { ..desk.stories.at(profile).brief, work: 30 })
  desk.remove_story(sample.story(desk, "Council budget"))
  untouched.refresh(desk, at(10))
  adjusted.refresh(desk, at(10))
  expect untouched.takers.size == 2
  expect summary(adjusted, desk, at(10)) == [("", :open), ("", :open)]
  expect desk.is_well_formed(adjusted.reassignment())
}

// Only Ann has time for the feature, and only if the eight briefs all go to the nine others.
test "a long story isn't flagged because a short one went to the only reporter who can take it" {
  var briefs =
    List.filled_by(8, number => Brief { title: "Brief", deadline: at(11, 20 * number), work: 20 })
  briefs.push(Brief { title: "Feature", deadline: at(18), work: 470 })

  var desk = Board.new()
  edna = desk.add_editor(Editor { name: "Edna" })
  zelda = desk.add_reporter(Reporter { name: "Zelda", shift: Shift { start: at(0), end: at(18) } })
  for brief in briefs {
    story = desk.add_story(brief, edna)
    desk.reassign(Reassignment { takers: Map.of_pairs([(story, zelda)]) }, at(0))
  }

  _ = desk.add_reporter(Reporter { name: "Ann", shift: Shift { start: at(10), end: at(18) } })
  for number in 0..9 {
    shift = Shift { start: at(10), end: at(14) }
    _ = desk.add_reporter(Reporter { name: "Reporter {number}", shift })
  }

  proposed = Proposal(desk, zelda, at(10))
  expect summary(proposed, desk, at(10)).last() == ("Ann", :on_time)
  expect proposed.takers.size == 9
}

test "README.md's example runs as shown, at any time of day" with scenarios {
  scenarios.run(main.main, autostart: false, () => {
    (time, shift) = each(
      (0h, "18:00"),
      (10h, "18:00"),
      (14h + 59m, "18:00"),
      (15h, "23:00"),
      (17h + 59m, "23:00"),
      (18h, "18:00"),
      (23h + 59m, "18:00"),
    )

    set_clock(time)
    running = start_board()
    press(running, "EEdna\rRAnn\r{shift}\rRBo\r{shift}\rnBudget\r+2h\r30m\r\raAnn\r", "Budget")
    press(running, "nProfile\r+3h\r2h\r\raAnn\r", "Profile")
    move_clock(each(0m, 29m))
    press(
      running,
      "nCourts\r+3h\r90m\r\raBo\rlAnn\r",
      "Ann is leaving. Stories with a taker: 1 of 2.",
    )
    proposed = screen(running)
    press(running, "y", "╭ Stories")
    accepted = screen(running)

    for shown in [proposed, accepted] {
      expect shows(shown, " 30m Bo Edna on time") and shows(shown, "2h - Edna ! no one can")
      expect shows(shown, "1 flagged")
    }

    expect shows(accepted, "1h30m Bo Edna on time") and not shows(accepted, "Ann")
  })
}

test "when a reporter leaves, the proposal is accepted with one key" {
  var desk = Driver(sample.desk())
  proposed = desk.press("lan\r")
  expect shows(proposed, "Ann is leaving. Stories with a taker: 2 of 3.")
  expect shows(proposed, "Council budget 13:00 1h30m Cy Edna on time")
  expect shows(proposed, "Mayor profile 17:00 4h - Edna ! no one can")
  expect shows(proposed, "Cy 09:00-12:00 1 30m") and not shows(proposed, "School strike")

  accepted = desk.press("y")
  expect shows(accepted, "Harbor fire 11:00 1h Bo") and shows(accepted, "School strike")
  expect shows(accepted, "Mayor profile 17:00 4h - Edna ! no one can")
    and not shows(accepted, "Ann")
}

test "a departure that's canceled changes nothing" {
  var desk = Driver(sample.desk())
  before = desk.press("")
  expect desk.press("lan\racy\r{escape}") == before
}

test "n and l do nothing in a proposal, and closing drops it but keeps an edit" with scenarios {
  scenarios.run(main.main, autostart: false, () => {
    first = open_budget()
    press(first, "lann\r", "Ann is leaving.")
    proposed = screen(first)
    for key in ["n", "l"] {
      first.type_text(key)
      wait(1s)
      expect screen(first) == proposed
    }

    press(first, "b", "13:15")
    shown = screen(restart(first))
    expect shows(shown, "Budget 13:15 2h Ann Edna on time") and not shows(shown, "Proposal")
  })
}

test "a proposal is adjusted story by story, and refused until it fits" {
  var desk = Driver(sample.desk())
  expect shows(desk.press("lan\racy\r"), "Harbor fire 11:00 1h Cy Edna ! 30m short")
  expect shows(desk.press("y"), "Refused: Cy would be 30m short.")
  expect shows(desk.press("{down}u"), "Council budget 13:00 1h30m - Edna open")
  expect shows(desk.press("abo\ry"), "Council budget 13:00 1h30m Bo Edna on time")
  expect desk.state.proposal is none
}

test "a proposal that time has overtaken is refused, and p makes another" {
  var desk = Driver(sample.desk())
  _ = desk.press("lan\r")
  desk.now = at(10, 1)
  expect shows(desk.press("y"), "Refused: Bo would be 1m short.")
  expect shows(desk.press("py"), "Harbor fire 11:00 1h - Edna ! no one can")
}

test "a flagged story can be cut, or placed by moving its deadline" {
  var desk = Driver(sample.desk())
  expect shows(desk.press("lan\rRDee\r14-20\r"), "Mayor profile 17:00 4h - Edna ! no one can")
  expect shows(desk.press("/mayor\rbbbb"), "Mayor profile 18:00 4h Dee Edna on time")
  expect shows(desk.press("xy"), "Stories with a taker: 2 of 2.")
}

test "an open proposal is made again when anyone's hours or work change" {
  var desk = Driver(sample.desk())
  expect shows(desk.press("lan\r/mayor\r"), "Mayor profile 17:00 4h - Edna ! no one can")
  keys = each("RDee\r9-17\r", "\ts17\r", "h0:30\r")
  expect shows(desk.press(keys), "Stories with a taker: 3 of 3.")
}

test "an open proposal is made again for a new title, but not for a new editor or notes" {
  var desk = Driver(sample.budget_desk())
  expect shows(desk.press("h3\rEEli\rlann\r"), "Budget 13:00 3h Bo Edna on time")

  _ = desk.press_at(10, 1, "eeli\r")
  desk.state.perform(:set_notes(sample.story(desk.state.desk, "Budget"), "Call the mayor."))
  kept = desk.press("")
  expect shows(kept, "Budget 13:00 3h Bo Eli ! 1m short") and shows(kept, "Call the mayor.")
  expect shows(desk.press("t vote\r"), "Budget vote 13:00 3h - Eli ! no one can")
}

test "an open proposal drops a taker whose shift is cut short" {
  var desk = Driver(sample.desk())
  expect shows(desk.press("lan\r\t{down}s11\r"), "Council budget 13:00 1h30m Bo Edna on time")
  expect not shows(desk.press("y"), "Refused") and desk.state.proposal is none
}

test "a proposal that has been adjusted keeps its takers when a reporter arrives" {
  var desk = Driver(sample.desk())
  screen = desk.press("lan\ruRDee\r9-17\r")
  expect shows(screen, "Harbor fire 11:00 1h - Edna open")
  expect shows(screen, "Council budget 13:00 1h30m Cy Edna on time")
}

test "the last reporter can leave" {
  var desk = Driver(sample.desk())
  expect shows(desk.press("lcy\r"), "Cy is leaving. They have no stories.")
  expect shows(desk.press("yl\ryl\ry"), "4 flagged") and desk.state.reporters.is_empty()
}

test "a proposal flags a running story whose hours have run out" {
  var desk = newsroom()
  _ = desk.press("d13:00\rw")
  shown = desk.press_at(12, 10, "lann\r")
  expect shows(shown, "Budget 13:00 *1m? Bo Edna ! check in") and shows(shown, "1 flagged")
}

// It's 10:00, and Ann is leaving with Budget at 1m?. Bo has two minutes to spare before it's due.
fn departure_with_no_hours() -> Driver {
  var desk = Driver(sample.budget_desk())
  _ = desk.press_at(9, 0, "h30m\rd10:30\rw")
  _ = desk.press_at(10, 0, "wnCourts\r10:30\r28m\r\rabo\rlann\r")
  desk
}

test "a story that a proposal flags for a check-in has a taker, and can be accepted" {
  var desk = departure_with_no_hours()
  shown = desk.press("")
  expect shows(shown, "Budget 10:30 1m? Bo Edna ! check in") and shows(shown, "1 flagged")
  expect shows(shown, "Stories with a taker: 1 of 1.")
  expect shows(desk.press("y"), "Budget 10:30 1m? Bo Edna ! check in")
    and desk.state.proposal is none
}

test "new hours settle a proposal's check-in, one way or the other" {
  var desk = departure_with_no_hours()
  fitting = desk.press("h2m\r")
  expect shows(fitting, "Budget 10:30 2m Bo Edna on time") and not shows(fitting, "flagged")
  expect shows(desk.press("h3m\r"), "Budget 10:30 3m - Edna ! no one can")
}
