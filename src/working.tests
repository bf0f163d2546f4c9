// Starts and pauses stories from the keyboard, and watches the screen as the clock moves.
import server/scenarios { read_file, wait }
import ./driver { Driver, down, escape, newsroom, shows }
import ./main
import ./saved
import ./scenes { kill, press, screen, set_clock, start_board, start_on }

// Quits, and opens what was saved in the same minute.
fn Driver.restart(edit self) {
  now = @now
  self = Driver(saved.decode(saved.encode(@state.desk).bytes).desk)
  @now = now
}

test "w starts a story, whose hours fall until w pauses it" {
  var desk = newsroom()
  expect shows(desk.press("w"), "Budget 12:00 *2h Ann") and desk.state.notice == ""

  working = desk.press_at(10, 30)
  expect shows(working, "Budget 12:00 *1h30m Ann Edna on time")
  expect shows(working, "Profile 16:00 3h Ann Edna on time")
  expect shows(working, "Ann 09:00-17:00 *2 2h") and shows(working, "Bo 09:00-17:00 0 6h30m")

  _ = desk.press("w")
  paused = desk.press_at(10, 50)
  expect shows(paused, "Budget 12:00 1h30m Ann Edna ! 20m short")
  expect shows(paused, "Ann 09:00-17:00 2 ")
}

test "hours that run out ask for a check-in, until h gives new ones" {
  var desk = newsroom()
  _ = desk.press("d13:00\rw")
  expect shows(desk.press_at(11, 59), "Budget 13:00 *1m Ann Edna on time")
  for minute in [0, 20] {
    shown = desk.press_at(12, minute)
    expect shows(shown, "Budget 13:00 *1m? Ann Edna ! check in") and shows(shown, "1 flagged")
    expect shows(shown, "Profile 16:00 3h Ann Edna on time")
  }

  expect shows(desk.press("h30m\r"), "Budget 13:00 *30m Ann Edna on time")
  expect shows(desk.press_at(12, 30), "Budget 13:00 *20m Ann")
}

test "a story that has run out stays so when it's unassigned, saved and handed over" {
  var desk = newsroom()
  _ = desk.press("d13:00\rw")
  expect shows(desk.press_at(12, 10, "u"), "Budget 13:00 1m? - Edna open")
  expect shows(desk.press("w"), "Refused: the story has no reporter.")

  desk.restart()
  expect shows(desk.press("abo\r"), "Budget 13:00 1m? Bo Edna ! check in")
  expect shows(desk.press_at(13, 0), "Budget 13:00 1m? Bo Edna ! 1m short")
}

test "an assignment goes by what's left, and pauses the story only if it's accepted" {
  var desk = newsroom()
  _ = desk.press("nCourts\r12:00\r30m\r\rabo\r/budget\rw")
  expect shows(desk.press_at(10, 30, "abo\r"), "Refused: Bo would be 30m short.")
  expect shows(desk.press(escape), "Budget 12:00 *1h30m Ann")

  _ = desk.press("/courts\rxy/budget\r")
  expect shows(desk.press_at(10, 40, "abo\r"), "Budget 12:00 1h20m Bo Edna on time")
  expect shows(desk.press_at(10, 45), "Budget 12:00 1h20m Bo Edna ! 5m short")
}

test "a leaver's story runs until the proposal is accepted, and the taker's runs on" {
  var desk = newsroom()
  _ = desk.press("wnCourts\r17:00\r1\r\rabo\rw")
  proposed = desk.press_at(10, 30, "lann\r")
  expect shows(proposed, "Budget 12:00 *1h30m Bo") and shows(proposed, "Profile 16:00 3h Bo")
  expect shows(proposed, "Bo 09:00-17:00 *3")
  expect shows(desk.press("w"), "Refused: finish the departure first.")
  expect shows(desk.press(escape), "Budget 12:00 *1h30m Ann")

  _ = desk.press("lann\r")
  accepted = desk.press_at(10, 35, "y")
  expect shows(accepted, "Budget 12:00 1h25m Bo Edna on time")
  expect shows(accepted, "Profile 16:00 3h Bo Edna on time")
  expect shows(accepted, "Courts 17:00 *25m Bo Edna on time")
}

test "a story pauses with its reporter's shift, and a new shift doesn't recount the past" {
  var desk = newsroom()
  _ = desk.press("\ts9:00-10:30\r\t\tw")
  for (hour, minute) in [(10, 30), (11, 0)] {
    expect shows(desk.press_at(hour, minute), "Budget 12:00 1h30m Ann")
    expect shows(desk.press("w"), "Refused: Ann isn't on shift.")
  }

  expect shows(desk.press("\ts9:00-17:00\r\t\t"), "Budget 12:00 1h30m Ann Edna ! 30m short")
  _ = desk.press("w")
  expect shows(desk.press_at(11, 10, "\ts13:00-17:00\r"), "Budget 12:00 1h20m Ann")
  expect shows(desk.press_at(13, 30), "Budget 12:00 1h20m Ann")
}

test "a shift includes its start, and a departure is the first reason to refuse w" {
  var desk = newsroom()
  expect shows(desk.press("\ts10:01-17:00\r\t\tw"), "Refused: Ann isn't on shift.")
  expect shows(desk.press("lann\rw"), "Refused: finish the departure first.")
  _ = desk.press(escape)
  expect shows(desk.press_at(10, 1, "w"), "Budget 12:00 *2h Ann")
}

test "the help lists w, and long names don't squeeze a running story's hours" {
  var desk = newsroom()
  expect shows(desk.press(""), "w work n new story R/E new reporter/editor l reporter leaves")
  expect shows(desk.press(""), "/ find q quit") and not shows(desk.press("\t"), "w work")

  long = " with a very long name"
  _ = desk.press("\t\tRCy{long}\r9-23\rEEli{long}\reeli\rt{long}\rd2027-03-10 12:00\racy\r")
  expect shows(desk.press("h10:30\rw"), "10 Mar 12:00 *10h30m Cy with")
}

test "starting a story out of order says when to switch, until the next key" {
  var desk = newsroom()
  _ = desk.press("wbb")
  started = desk.press_at(10, 20, "/profile\rw")
  expect shows(started, "Budget 12:30 1h40m Ann")
  expect shows(started, "Ann must switch to Budget by 10:50.")

  last = desk.press_at(10, 50)
  expect shows(last, "Budget 12:30 1h40m Ann Edna on time") and shows(last, "must switch")
  expect shows(last, "Profile 16:00 *2h30m Ann Edna on time")
  expect shows(desk.press_at(10, 51), "Budget 12:30 1h40m Ann Edna ! 1m short")

  switched = desk.press("/budget\rw")
  expect shows(switched, "Profile 16:00 2h29m Ann") and not shows(switched, "must switch")
  expect shows(desk.press("/profile\rw"), "Ann must switch to Budget by 10:51.")
  expect not shows(desk.press("w"), "must switch")
}

test "the warning names the reporter's first story, even if a later one sets the time" {
  var desk = newsroom()
  _ = desk.press("d12:30\rnCourts\r10:30\r5m\r\rabo\rnBrief\r11:00\r10m\r\raann\r")
  expect shows(desk.press("/profile\rw"), "Ann must switch to Brief by 10:20.")
}

test "there's no warning if the story can be finished first, or the other isn't due earlier" {
  var desk = newsroom()
  _ = desk.press("bb/profile\r")
  (keys, warns) = each(("h30m\r", false), ("h31m\r", true), ("d12:30\r", false))
  expect shows(desk.press("{keys}w"), "must switch") == warns
}

test "an open picker's hours follow the clock, and it keeps what was typed and selected" {
  var desk = newsroom()
  opened = desk.press_at(10, 10, "RBob\r11:00-17:00\rRAl\r9-17\rwab{down}")
  expect shows(opened, "Who takes Budget (2h)?") and shows(opened, "Bo only 1h50m free")

  later = desk.press_at(11, 20)
  expect shows(later, "Who takes Budget (50m)?") and shows(later, "Bo only 40m free")
  expect not shows(later, "Al only")
  expect shows(desk.press("\r"), "Refused: Bob would be 10m short.")
}

test "a story counts down while the board is closed, and time alone never saves it" with scenarios {
  scenarios.run(main.main, autostart: false, () => {
    set_clock(10h)
    first = start_on(saved.encode(newsroom().state.desk))
    press(first, "w", "*2h")
    set_clock(10h + 58s)
    wait(1500ms)
    expect shows(screen(first), "Budget 12:00 *2h Ann")
    wait(2s)
    expect shows(screen(first), "Budget 12:00 *1h59m Ann")

    wait(9m)
    kill(first)
    bytes = read_file("desk/board.json")

    set_clock(10h + 45m)
    second = start_board()
    press(second, "", "*1h15m")
    expect shows(screen(second), "Budget 12:00 *1h15m Ann Edna on time")
    wait(15m)
    press(second, "", "*1h ")
    expect read_file("desk/board.json") == bytes

    second.type_text("/profile\rq")
    expect second.wait_for_exit(1s) == 0 and read_file("desk/board.json") == bytes

    set_clock(33h + 30m)
    third = start_board()
    press(third, "", "1m?")
    expect shows(screen(third), " 1m? Ann Edna ! 1m short")
    expect shows(screen(third), " 3h Ann Edna ! 3h01m short")
  })
}
