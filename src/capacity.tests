const day_shift = Shift { start: 540, end: 1020 }

fn workload(jobs: [(Minute, Work)], now: Minute) -> Workload {
  Workload(day_shift, jobs.map(((deadline, work)) => Job { deadline, work }), now)
}

test "only the part of a shift between now and the deadline counts" {
  expect day_shift.minutes_left(600, 720) == 120
  expect day_shift.minutes_left(0, 720) == 180
  expect day_shift.minutes_left(600, 2000) == 420
  expect day_shift.minutes_left(720, 600) == 0 and day_shift.minutes_left(1020, 2000) == 0
}

test "work fits to the minute" {
  expect workload([(660, 60)], 600).shortfall() == 0
  expect workload([(660, 61)], 600).shortfall() == 1
}

test "jobs with the same deadline add up, in any order" {
  expect workload([(900, 10), (660, 40), (660, 30)], 600).shortfall() == 10
}

test "a new job has to leave time for those that are due after it" {
  expect workload([(720, 100)], 600).room(660) == 20
  expect workload([(720, 100)], 600).room(780) == 80
}

test "someone who is behind has no room, even for a much later deadline" {
  expect workload([(590, 5)], 600).room(last_minute) == 0
}

type Early = Int where 0 <= it <= 40
type Brief = Int where 1 <= it <= 10

// Plays the shift a minute at a time, always working on what's due first.
fn finishes_in_time(shift: Shift, jobs: [(Early, Brief)], now: Early) -> Bool {
  var clock: Int = now
  for (deadline, work) in jobs.sorted() {
    var left: Int = work
    while left > 0 {
      if clock >= deadline { return false }
      if shift.start <= clock < shift.end { left -= 1 }
      clock += 1
    }
  }

  true
}

test "the sums agree with playing out the shift" (
  start: Brief,
  length: Early,
  jobs: List<(Early, Brief)>,
  now: Brief,
) {
  shift = Shift { start, end: start + length + 1 }
  load = Workload(shift, jobs.map(((deadline, work)) => Job { deadline, work }), now)
  expect (load.shortfall() == 0) == finishes_in_time(shift, jobs, now)
}
