// Cuts stories and puts them back from the keyboard.
import server/scenarios { HostProcess, wait }
import ./driver { Driver, down, escape, newsroom, shows }
import ./main
import ./sample
import ./saved
import ./scenes { kill, press, restart, screen, set_clock, start_board, start_on }

const nothing_cut = "Refused: there's no story to put back."

// In this newsroom, Budget has notes and is due at 13:00, and Bo has Courts (1h, due at 17:00).
fn three_stories() -> Driver {
  var desk = newsroom()
  _ = desk.press("d13:00\rnCourts\r17:00\r1\r\rabo\r/budget\r")
  desk.state.perform(:set_notes(sample.story(desk.state.desk, "Budget"), "Call the mayor."))
  desk
}

fn Driver.titles(self) -> List<Text> {
  @state.outlook.rows.map(row => Text(@state.desk.stories.at(row.story).brief.title))
}

test "z puts back the story that was cut, and selects it" {
  var desk = three_stories()
  expect shows(desk.press("xy"), "Ann 09:00-17:00 1 ")

  back = desk.press("{down}z")
  expect shows(back, "Budget 13:00 2h Ann Edna on time") and shows(back, "Ann 09:00-17:00 2 ")
  expect shows(back, "Notes: Call the mayor.") and desk.state.notice == ""
  expect desk.state.selected_story() == sample.story(desk.state.desk, "Budget")
}

test "a cut says how to put the story back, until the next key" {
  var desk = three_stories()
  expect not shows(desk.press("x{escape}"), "Took")
  expect shows(desk.press("xy"), "Took Budget off the board. Press z to put it back.")
  expect shows(desk.press_at(10, 5), "Took Budget") and not shows(desk.press(down), "Budget")
}

test "a cut doesn't offer z while a proposal is open" {
  var desk = three_stories()
  shown = desk.press("lbo\rxy")
  expect shows(shown, "Took Courts off the board.") and not shows(shown, "Press z")
}

test "only the last cut is remembered, and only until it's put back" {
  var desk = three_stories()
  expect shows(desk.press("z"), nothing_cut)
  _ = desk.press("xyxyx{escape}")
  expect shows(desk.press("z"), "Profile 16:00 3h Ann Edna on time")
  expect shows(desk.press("z"), nothing_cut) and desk.titles() == ["Profile", "Courts"]
}

test "a running story comes back paused, with the hours that it had when the cut was confirmed" {
  var desk = three_stories()
  _ = desk.press("w")
  _ = desk.press_at(10, 20, "x")
  _ = desk.press_at(10, 30, "y")
  expect shows(desk.press_at(10, 45, "z"), "Budget 13:00 1h30m Ann Edna on time")
  expect shows(desk.press_at(11, 0), "Budget 13:00 1h30m Ann Edna on time")
}

test "a story that had run out keeps its mark, and its reporter's other runs on" {
  var desk = three_stories()
  _ = desk.press("w")
  expect shows(desk.press_at(12, 10), "Budget 13:00 *1m? Ann")
  _ = desk.press("xyw")

  back = desk.press_at(12, 20, "z")
  expect shows(back, "Budget 13:00 1m? Ann Edna ! check in")
  expect shows(back, "Profile 16:00 *2h50m Ann Edna on time")
}

test "other edits are kept, and the status is that of the present minute" {
  var desk = three_stories()
  _ = desk.press("uxyb")
  back = desk.press_at(11, 30, "z")
  expect shows(back, "Budget 13:00 2h - Edna ! no one can") and shows(back, "Profile 16:15")
  expect desk.state.notice == ""
}

test "z waits for a departure to be finished, whether or not there's a story to put back" {
  var desk = three_stories()
  expect shows(desk.press("lbo\rz"), "Refused: finish the departure first.")
  expect shows(desk.press("xyz"), "Refused: finish the departure first.")
  _ = desk.press(escape)
  expect shows(desk.press("z"), "Courts 17:00 1h Bo Edna on time")
}

test "z works from any table with no stories left, and moves to the stories unless it's refused" {
  var desk = three_stories()
  tabs = each("", "\t", "\t\t")
  back = desk.press("xyxyxy{tabs}z")
  expect shows(back, "Courts 17:00 1h Bo Edna on time") and shows(back, "x cut")

  refused = desk.press("\tz")
  expect shows(refused, nothing_cut) and shows(refused, "s change shift")
}

test "a story goes back to its reporter if it fits exactly, and not a minute later" {
  var desk = three_stories()
  _ = desk.press("xy")
  expect shows(desk.press_at(11, 0, "z"), "Budget 13:00 2h Ann Edna on time")

  _ = desk.press("xy")
  back = desk.press_at(11, 1, "z")
  expect shows(back, "Budget 13:00 2h - Edna ! no one can") and shows(back, "Call the mayor.")
  expect shows(back, "Put Budget back with no reporter, since Ann would be 1m short.")
  expect shows(desk.press("z"), nothing_cut)
}

test "a story doesn't go back to a reporter whose time has since been given to another" {
  var desk = three_stories()
  back = desk.press("xynFlood\r16:00\r1:30\r\raann\rz")
  expect shows(back, "Budget 13:00 2h - Edna open") and shows(back, "Ann would be 30m short.")
  expect shows(back, "Profile 16:00 3h Ann Edna on time")
  expect shows(back, "Flood 16:00 1h30m Ann Edna on time")
}

test "a story whose reporter has left comes back with none, even if another has their name" {
  var desk = three_stories()
  _ = desk.press(each("/courts\rxylbo\ry", "lbo\rxyy", "lbo\rxyyRBo\r9-17\r"))
  back = desk.press("z")
  expect shows(back, "Courts 17:00 1h - Edna open")
  expect shows(back, "Put Courts back with no reporter, since the one who had it has left.")
}

test "a story whose editor has been removed waits until another is picked" {
  var desk = three_stories()
  expect not shows(desk.press("EEli\reeli\rxy\t\t{down}x"), "Eli")
  expect shows(desk.press("z"), "Who edits Budget?")
  _ = desk.press(escape)
  expect desk.titles() == ["Profile", "Courts"]

  back = desk.press("z\r")
  expect shows(back, "Budget 13:00 2h Ann Edna on time") and shows(back, "Call the mayor.")
  expect shows(desk.press("z"), nothing_cut)
}

test "if both of its people have gone, z asks for an editor before it speaks of the reporter" {
  var desk = Driver(sample.budget_desk())
  asked = desk.press("EEli\reeli\rxylann\ry\t\t{down}xz")
  expect shows(asked, "Who edits Budget?") and desk.state.notice == ""

  back = desk.press("\r")
  expect shows(back, "Budget 13:00 2h - Edna open")
  expect shows(back, "Put Budget back with no reporter, since the one who had it has left.")
}

test "with no editors left, z says to add one, and the story is still remembered" {
  var desk = three_stories()
  expect shows(desk.press("xyxyxy\t\txz"), "Every story needs an editor. Press E to add one.")
  back = desk.press("EEli\rz\r")
  expect shows(back, "Courts 17:00 1h Bo Eli on time") and shows(back, "x cut")
}

fn start_on_three_stories() -> HostProcess {
  set_clock(10h)
  start_on(saved.encode(three_stories().state.desk))
}

test "a story that's put back is saved at once" with scenarios {
  scenarios.run(main.main, autostart: false, () => {
    first = start_on_three_stories()
    press(first, "x", "Cut or filed?")
    press(first, "yz", "Notes: Call the mayor.")
    wait(1s)
    kill(first)

    second = start_board()
    press(second, "", "Notes: Call the mayor.")
    expect shows(screen(second), "Budget 13:00 2h Ann Edna on time")
  })
}

test "a cut is forgotten when the board closes" with scenarios {
  scenarios.run(main.main, autostart: false, () => {
    first = start_on_three_stories()
    first.type_text("xyxyxy\t\tz")
    wait(1s)
    expect shows(screen(first), "Courts 17:00 1h Bo Edna on time")
    first.type_text("xy")

    second = restart(first)
    press(second, "z", nothing_cut)
    expect shows(screen(second), "Edna 0")
  })
}
