import ./sample { at }

fn utc(now: Minute) -> WallClock { WallClock { zone: Zone.new_utc(), now } }

fn in_zone(rule: Str, now: Str) -> WallClock {
  WallClock {
    zone: zone.parse_posix(rule) else panic("a bad zone"),
    now: minute_of(time.parse(now) else panic("a bad time")) else panic("too early"),
  }
}

const berlin = "CET-1CEST,M3.5.0,M10.5.0/3"

test "hours can be typed in several ways" {
  expect parse_work(each("1.5", "1:30", "1h30m", "90m", "1.5h", "1h 30m")) == 90
  expect parse_work("2") == 120 and parse_work(".25") == 15 and parse_work("0.01") == 1
  expect parse_work(each("", "0", "-1h", "1:75", "1:5", "soon", ".", "99999999999999999999"))
    is none
}

test "an amount of work reads back as it's shown" (work: Work) {
  expect parse_work(show_minutes(work)) == work
}

test "a deadline is the next time that the clock shows it" {
  clock = utc(at(10))
  expect clock.parse_deadline("15:30") == at(15, 30) and clock.parse_deadline("10") == at(10)
  expect clock.parse_deadline("9:59") == at(33, 59)
  expect clock.parse_deadline("+45m") == at(10, 45)
  expect clock.parse_deadline("2027-01-06 9:00") == at(-15)
  expect clock.parse_deadline(each("", "24:00", "9:5", "+", "noon", "1969-01-01 9:00", "+9000y"))
    is none
}

test "a shift is the next one to end, and may cross midnight" {
  expect utc(at(10)).parse_shift("9-17:30") == Shift { start: at(9), end: at(17, 30) }
  expect utc(at(10)).parse_shift("17:00") == Shift { start: at(10), end: at(17) }
  expect utc(at(10)).parse_shift("22:00 - 6:00") == Shift { start: at(22), end: at(30) }
  expect utc(at(2)).parse_shift("22:00-6:00") == Shift { start: at(-2), end: at(6) }
  expect utc(at(17)).parse_shift("9-17") == Shift { start: at(33), end: at(41) }
  expect utc(at(10)).parse_shift(each("", "-", "9-", "-17", "9-10-11")) is none
}

test "a night shift is as long as it really is when the clocks change" {
  spring = in_zone(berlin, "2027-03-27T20:00:00Z").parse_shift("22-6")
  autumn = in_zone(berlin, "2027-10-30T19:00:00Z").parse_shift("22-6")
  expect spring.map(shift => shift.end - shift.start) == 7 * 60
  expect autumn.map(shift => shift.end - shift.start) == 9 * 60

  // It's 2:45 for the first time, so 2:30 comes again today.
  repeated = in_zone(berlin, "2027-10-31T00:45:00Z")
  expect repeated.parse_deadline("2:30") == repeated.now + 45
}

test "a time on another day says which" {
  clock = utc(at(10))
  expect [at(9), at(33), at(-15), at(24 * 7), at(24 * 365)].map(minute => clock.show(minute))
    == ["09:00", "Fri 09:00", "6 Jan 09:00", "14 Jan 00:00", "2028-01-07"]
}

test "a deadline reads back as it's typed" (now: Minute, deadline: Minute) {
  clock = WallClock { ..in_zone(each("UTC0", "LINT-14", "AOE12"), "2027-01-07T00:00:00Z"), now }
  expect clock.parse_deadline(clock.as_typed(deadline)) == deadline
}

test "nothing that's typed causes a panic" (now: Minute, text: Text) {
  _ = (utc(now).parse_deadline(text), utc(now).parse_shift(text), parse_work(text))
}
