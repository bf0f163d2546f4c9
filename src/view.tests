import ./driver { Driver, down, escape, shows }
import ./sample { at }

test "the board shows each story's deadline, hours, reporter and editor" {
  var board = Driver(sample.desk())
  screen = board.press("")
  expect shows(screen, "Council budget 13:00 1h30m Ann Edna on time")
  expect shows(screen, "Bo 09:00-13:00 1 2h") and shows(screen, "Edna 4")
  expect shows(screen, "Thu 7 Jan 10:00") and not shows(screen, "flagged")
}

test "flags appear as the day goes on" {
  var board = Driver(sample.desk())
  board.now = at(10, 20)
  screen = board.press("")
  expect shows(screen, "Harbor fire 11:00 1h Ann Edna ! 20m short") and shows(screen, "1 flagged")
  expect shows(screen, "Ann 09:00-17:00 3 ! 20m short")
}

test "a reassigns a story to a reporter who is picked by part of their name" {
  var board = Driver(sample.desk())
  screen = board.press("a")
  expect shows(screen, "Who takes Harbor fire (1h)?") and shows(screen, "Bo 1h free")
  expect shows(board.press("y\r"), "Harbor fire 11:00 1h Cy Edna on time")
  expect shows(board.press("u"), "Harbor fire 11:00 1h - Edna open")
}

test "a reassignment that doesn't fit is refused, and the picker stays open" {
  var board = Driver(sample.desk())
  expect shows(board.press("/mayor\ra"), "Bo only 2h free")
  screen = board.press("bo\r")
  expect shows(screen, "Refused: Bo would be 2h short.") and shows(screen, "Who takes")

  closed = board.press(escape)
  expect shows(closed, "Mayor profile 17:00 4h Ann") and not shows(closed, "Refused")
}

test "a reassignment is judged when it's entered, and not when the picker opened" {
  var board = Driver(sample.desk())
  _ = board.press("acy")
  board.now = at(10, 1)
  expect shows(board.press("\r"), "Refused: Cy would be 1m short.")
}

test "Enter does nothing if nothing matches" {
  var board = Driver(sample.desk())
  expect shows(board.press("azzz\r"), "Nothing matches.")
}

test "b bumps a deadline, and the selection follows the story" {
  var board = Driver(sample.desk())
  expect shows(board.press("bbbbbb"), "Harbor fire 12:30")
  expect board.state.story_row == 1
  expect shows(board.press("B"), "Harbor fire 12:15")
}

test "x cuts a story only after y" {
  var board = Driver(sample.desk())
  _ = board.press("x{escape}")
  expect board.state.desk.stories.size() == 4
  expect not shows(board.press("xy"), "Harbor fire")
  expect shows(board.press("{down}{down}xyxyxyxy"), "Edna 0")
}

test "an editor can't be removed until their stories have another" {
  var board = Driver(sample.desk())
  expect shows(board.press("\t\tx"), "Refused: that editor still has 4 stories.")
  expect shows(board.press("\teli\r{down}eli\r{down}eli\r\t\tx"), "still has 1 story.")
  expect not shows(board.press("\t{down}eli\r\t\tx"), "Edna")
}
