import server/scenarios { wait }
import ./board { Board, Reporter }
import ./capacity { Shift }
import ./driver { Driver, down, escape, shows }
import ./main
import ./sample { at }
import ./saved
import ./scenes { press, start_board }

fn shows_in_order(screen: Str, rows: [Str]) -> Bool {
  lines = rows.filter_map(row => screen.lines().find_where(line => shows(line, row)))
  lines.size == rows.size and lines.is_sorted()
}

test "the board shows each story's deadline, hours, reporter and editor" {
  var desk = Driver(sample.desk())
  screen = desk.press("")
  expect shows(screen, "Council budget 13:00 1h30m Ann Edna on time")
  expect shows(screen, "Bo 09:00-13:00 1 2h") and shows(screen, "Edna 4")
  expect shows(screen, "Thu 7 Jan 10:00") and not shows(screen, "flagged")
}

test "flags appear as the day goes on" {
  var desk = Driver(sample.desk())
  desk.now = at(10, 20)
  screen = desk.press("")
  expect shows(screen, "Harbor fire 11:00 1h Ann Edna ! 20m short") and shows(screen, "1 flagged")
  expect shows(screen, "Ann 09:00-17:00 3 ! -20m")
}

test "a reassigns a story to a reporter who is picked by part of their name" {
  var desk = Driver(sample.desk())
  screen = desk.press("a")
  expect shows(screen, "Who takes Harbor fire (1h)?") and shows(screen, "Bo 1h free")
  expect shows(desk.press("y\r"), "Harbor fire 11:00 1h Cy Edna on time")
  expect shows(desk.press("u"), "Harbor fire 11:00 1h - Edna open")
}

test "reporters are listed by name, and offered for a story by the time that they have" {
  var saved_desk = sample.budget_desk()
  _ = saved_desk.add_reporter(Reporter { name: "al", shift: Shift { start: at(6), end: at(10) } })
  _ = saved_desk.add_reporter(Reporter { name: "Cy", shift: Shift { start: at(9), end: at(11) } })
  var desk = Driver(saved.decode(saved.encode(saved_desk).bytes).desk)
  expect shows_in_order(desk.press(""), [
    "al 06:00-10:00 0 off",
    "Ann 09:00-17:00 1 5h",
    "Bo 09:00-17:00 0 7h",
    "Cy 09:00-11:00 0 1h",
  ])

  offered = desk.press("a")
  expect shows_in_order(offered, ["Bo 3h free", "Cy only 1h free", "al only 0m free"])
  expect offered.count(" free") == 3
}

test "a reassignment that doesn't fit is refused, and the picker stays open" {
  var desk = Driver(sample.desk())
  expect shows(desk.press("/mayor\ra"), "Bo only 2h free")
  screen = desk.press("bo\r")
  expect shows(screen, "Refused: Bo would be 2h short.") and shows(screen, "Who takes")

  closed = desk.press(escape)
  expect shows(closed, "Mayor profile 17:00 4h Ann") and not shows(closed, "Refused")
}

test "a reassignment is judged when it's entered, and not when the picker opened" {
  var desk = Driver(sample.desk())
  _ = desk.press("acy")
  desk.now = at(10, 1)
  expect shows(desk.press("\r"), "Refused: Cy would be 1m short.")
}

// The scene's clock starts just after 09:00, so Ann has exactly the hour that the story needs.
test "the board keeps time while it's open, and judges a reassignment by it" with scenarios {
  scenarios.run(main.main, autostart: false, () => {
    running = start_board()
    press(running, "EEdna\rRAnn\r9-17\rnFire\r10:00\r1\r\r", "open")
    press(running, "a", "1h free")

    // No key is pressed here, so it takes the board's own timer to notice.
    wait(1m)
    press(running, "", "1 Mar 09:01")
    press(running, "", "1 flagged")
    press(running, "\r", "Refused: Ann would be 1m short.")
  })
}

test "Enter does nothing if nothing matches" {
  var desk = Driver(sample.desk())
  expect shows(desk.press("azzz\r"), "Nothing matches.")
}

test "b bumps a deadline, and the selection follows the story" {
  var desk = Driver(sample.desk())
  expect shows(desk.press("bbbbbb"), "Harbor fire 12:30")
  expect desk.state.story_row == 1
  expect shows(desk.press("B"), "Harbor fire 12:15")
}

test "x cuts a story only after y" {
  var desk = Driver(sample.desk())
  _ = desk.press("x{escape}")
  expect desk.state.desk.stories.size() == 4
  expect not shows(desk.press("xy").replace("Took Harbor fire off the board.", ""), "Harbor fire")
  expect shows(desk.press("{down}{down}xyxyxyxy"), "Edna 0")
}

test "an editor can't be removed until their stories have another" {
  var desk = Driver(sample.desk())
  expect shows(desk.press("\t\tx"), "Refused: that editor still has 4 stories.")
  expect shows(desk.press("\teli\r{down}eli\r{down}eli\r\t\tx"), "still has 1 story.")
  expect not shows(desk.press("\t{down}eli\r\t\tx"), "Edna")
}

test "a desk is set up from nothing" {
  var desk = Driver(Board.new())
  expect shows(desk.press("n"), "Every story needs an editor.")
  expect shows(desk.press("EEdna\rR Ann \r9-17\r"), "Ann 09:00-17:00 0 7h")
  expect shows(desk.press("nFlood\r9:30"), "Fri 8 Jan 2027 09:30")
  expect shows(desk.press("\r1.5\r"), "Who edits Flood?")
  expect shows(desk.press("\r"), "Flood Fri 09:30 1h30m - Edna open")
  expect shows(desk.press("nFire\r+1h\r45m\r\ra\r"), "Fire 11:00 45m Ann Edna on time")
}

test "a story isn't added if no editor is picked" {
  var desk = Driver(sample.desk())
  expect not shows(desk.press("nFlood\r15:00\r1\r{escape}"), "Flood")
}

test "a form stays open until it can be read" {
  var desk = Driver(sample.desk())
  expect shows(desk.press("R \r"), "Name should be")
  expect shows(desk.press("ANN\rsoon\r"), "Shift should be 9:00-17:00")
  expect shows(desk.press("\x1518\r"), "someone already has that name")
  expect shows(desk.press("\tA\r"), "ANNA 10:00-18:00")
}

test "an empty deadline or hours is refused, though the field shows the present one" {
  var desk = Driver(sample.budget_desk())
  before = desk.press("")
  expect shows(desk.press("d"), "Deadline 13:00")
  expect shows(desk.press("\r"), "Deadline should be 15:30, +2h or 2027-01-08 9:00.")
  _ = desk.press(escape)
  expect shows(desk.press("h\r"), "Hours should be the work left: 2, 1.5, 1:30 or 45m.")
  expect desk.press(escape) == before
  expect desk.state.desk.stories.values == sample.budget_desk().stories.values
}

test "an edit that makes a reporter late is accepted and flagged" {
  var desk = Driver(sample.desk())
  expect shows(desk.press("h1:10\r"), "Harbor fire 11:00 1h10m Ann Edna ! 10m short")
  expect shows(desk.press("d11:10\rt out\r"), "Harbor fire out 11:10 1h10m Ann Edna on time")
  expect shows(desk.press("\ts16\r"), "Mayor profile 17:00 4h Ann Edna ! 40m short")
}

test "o asks for the terminal, and the first line of the selected story's notes is shown" {
  var desk = Driver(sample.desk())
  _ = desk.press("o")
  expect desk.session.take_hand_over()

  desk.state.perform(
    :set_notes(sample.story(desk.state.desk, "Harbor fire"), "\nPier 4\nAsk the chief\n")
  )
  expect shows(desk.press(""), "Notes: Pier 4") and not shows(desk.press(down), "Notes:")
}

test "the keys that are listed follow the focus, and fit in 80 columns" {
  var desk = Driver(sample.desk())
  expect shows(desk.press(""), "o notes x cut") and shows(desk.press(""), "/ find q quit")
  expect shows(desk.press("\t"), "s change shift") and shows(desk.press("\t"), "x remove")
  expect shows(desk.press("lan\r"), "y accept") and shows(desk.press(""), "/ find q quit")
  expect shows(desk.press("x"), "y take it off")
}

test "a deadline can't be bumped off the calendar" {
  var desk = Driver(sample.desk())
  expect shows(desk.press("d9999-12-30 23:50\rb"), "Refused: the deadline can't move that far.")
  expect shows(desk.press("d1970-01-01 0:10\rB"), "Refused: the deadline can't move that far.")
}
