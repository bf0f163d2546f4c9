import ./driver { Driver, shows }
import ./sample { at }

test "the board shows each story's deadline, hours, reporter and editor" {
  var board = Driver(sample.desk())
  screen = board.press("")
  expect shows(screen, "Council budget 13:00 1h30m Ann Edna on time")
  expect shows(screen, "Bo 09:00-13:00 1 2h") and shows(screen, "Edna 4")
  expect shows(screen, "Thu 7 Jan 10:00") and not shows(screen, "flagged")
}

test "flags appear as the day goes on" {
  var board = Driver(sample.desk())
  board.now = at(10, 20)
  screen = board.press("")
  expect shows(screen, "Harbor fire 11:00 1h Ann Edna ! 20m short") and shows(screen, "1 flagged")
  expect shows(screen, "Ann 09:00-17:00 3 ! 20m short")
}
