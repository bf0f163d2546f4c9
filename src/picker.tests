import ./driver { Driver, shows }
import ./sample

fn Driver.listed(self) -> List<Text> {
  some(:picker(open)) = @state.dialog else panic("no picker is open")
  open.matches().map(position => open.choice(position).name)
}

fn desk_with_namesakes() -> Driver {
  var desk = Driver(sample.budget_desk())
  for name in ["Jose", "José", "Kim Lee", "Lee Kim", "Li", "Li Li"] {
    _ = desk.press("R{name}\r9-17\r")
  }

  desk
}

test "a story goes to the reporter whose whole name is typed" {
  var desk = desk_with_namesakes()
  (typed, taker) =
    each(("José", "José"), ("jose", "Jose"), ("LEE  KIM", "Lee Kim"), ("Li Li", "Li Li"))
  expect shows(desk.press("a{typed}\r"), "Budget 13:00 2h {taker} Edna")
}

test "a whole name is listed before the other matches" {
  var desk = desk_with_namesakes()
  _ = desk.press("lJosé")
  expect desk.listed() == ["José", "Jose"]
  _ = desk.press("\x15jos")
  expect desk.listed() == ["Jose", "José"]
}

test "a whole title finds its story, and a whole name its editor" {
  var desk = Driver(sample.budget_desk())
  _ = desk.press("EKim Lee\rELee Kim\rnCourt fire\r14:00\r1\r\rnFire court\r15:00\r1\r\r/budget\r")
  shown = desk.press("/fire court\reLee Kim\r")
  expect shows(shown, "Fire court 15:00 1h - Lee Kim")
    and shows(shown, "Court fire 14:00 1h - Edna")
}
