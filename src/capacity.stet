// How much work a reporter can finish in time. Everything here is counted in whole minutes.

// The end of 30 December 9999, so that a Minute has a date in every time zone.
const last_minute = 4_223_370_239

// A time, as the number of minutes since 1970 began in UTC.
pub type Minute = Int where 0 <= it <= last_minute

// The minutes of work that a story still needs.
pub type Work = Int where 1 <= it <= last_minute

pub data Shift { start: Minute, end: Minute } where start < end
pub data Job { deadline: Minute, work: Work }

// Returns how many minutes of the shift lie between now and the deadline.
pub fn Shift.minutes_left(self, now: Minute, deadline: Minute) -> Size {
  claim result == capacity_before(self, now, deadline)

  first = max(@start, now)
  last = min(@end, deadline)
  if first < last { last - first } else { 0 }
}

pub fn Shift.includes(self, minute: Minute) -> Bool { @start <= minute < @end }

spec fn capacity_before(shift: Shift, now: Int, deadline: Int) -> Int {
  max(0, min(shift.end, deadline) - max(shift.start, now))
}

pub spec fn work_due_by(jobs: [Job], deadline: Int) -> Int {
  jobs.sum(job => if job.deadline <= deadline { job.work } else { 0 })
}

pub spec fn spare(shift: Shift, jobs: [Job], now: Int, deadline: Int) -> Int {
  capacity_before(shift, now, deadline) - work_due_by(jobs, deadline)
}

// The desk's rule: the work that's due by each deadline fits the capacity that's left before it.
pub spec fn is_feasible(shift: Shift, jobs: [Job], now: Int) -> Bool {
  every job in jobs {
    work_due_by(jobs, job.deadline) <= capacity_before(shift, now, job.deadline)
  }
}

// It's enough to look at the jobs' own deadlines, since nothing more falls due between them.
pub proof fn feasible_at_every_minute(shift: Shift, jobs: [Job], now: Minute) {
  claim is_feasible(shift, jobs, now)
    == every minute: Minute { spare(shift, jobs, now, minute) >= 0 }

  prove every minute: Minute {
    if is_feasible(shift, jobs, now) { spare(shift, jobs, now, minute) >= 0 }
  } by {
    last = last_deadline(jobs, minute)
    prove work_due_by(jobs, minute) == work_due_by(jobs, last)
    prove last >= 0 or work_due_by(jobs, minute) == 0
  }
}

// Returns the last deadline that has come by this minute, or else -1.
spec fn last_deadline(jobs: [Job], minute: Minute) -> Int {
  claim result <= minute and (result == -1 or any job in jobs { job.deadline == result })
  claim every job in jobs { job.deadline > minute or job.deadline <= result }

  last = jobs.last() else return -1
  max(
    last_deadline(jobs[..jobs.size - 1], minute),
    if last.deadline <= minute { last.deadline } else { -1 },
  )
}

// Someone who works through a feasible list in order of deadline never files late or stays on after
// their shift.
pub proof fn nobody_files_late(shift: Shift, jobs: [Job], now: Minute, at: Size) {
  require is_feasible(shift, jobs, now) and at < jobs.size
  require every earlier in jobs[..at] { earlier.deadline <= jobs[at].deadline }

  spec finished = max(now, shift.start) + jobs[..at + 1].sum(job => job.work)
  claim finished <= jobs[at].deadline and finished <= shift.end
}

fn total_due(jobs: [Job], deadline: Minute) -> Int {
  claim result == work_due_by(jobs, deadline)

  jobs.filter(job => job.deadline <= deadline).sum(job => Int(job.work))
}

// One reporter's jobs, as they stand at one time.
pub type Workload {
  pub readonly shift: Shift,
  pub readonly jobs: List<Job>,
  pub readonly now: Minute,
  // The minutes to spare at each job's deadline, which are negative if it will be late.
  spares: List<Int>,
}
  claim @spares.size == @jobs.size
  claim every at, job in @jobs { @spares[at] == spare(@shift, @jobs, @now, job.deadline) }

pub fn Workload.new(shift: Shift, take jobs: List<Job>, now: Minute) -> Workload {
  claim result.shift == shift and result.jobs == old jobs and result.now == now

  spares = jobs.map(job => shift.minutes_left(now, job.deadline) - total_due(jobs, job.deadline))
  Workload { shift, jobs, now, spares }
}

// Returns the minutes to spare at this deadline, which are negative if the work won't be done.
pub fn Workload.spare_at(self, deadline: Minute) -> Int {
  claim result == spare(@shift, @jobs, @now, deadline)

  @shift.minutes_left(@now, deadline) - total_due(@jobs, deadline)
}

// Returns how many minutes are missing at the worst deadline.
pub fn Workload.shortfall(self) -> Int {
  claim result >= 0
  claim (result == 0) == is_feasible(@shift, @jobs, @now)

  max(0, -(@spares.min() else 0))
}

// Returns the most work that can be added with this deadline, and leave nothing late.
pub fn Workload.room(self, deadline: Minute) -> Int {
  claim result >= 0
  claim every added: Job {
    if added.deadline == deadline {
      (added.work <= result) == is_feasible(@shift, @jobs + [added], @now)
    }
  } by {
    adding_a_job(@shift, @jobs, @now, added)
  }

  claim @is_room(deadline, result) by {
    if Work.of(result) is some(work) { after_adding(@shift, @jobs, @now, Job { deadline, work }) }
  }

  if @shortfall() > 0 { return 0 }

  var least = @spare_at(deadline)
  for at, job in @jobs {
    invariant least <= spare(@shift, @jobs, @now, deadline)
    invariant every i in 0..at { @jobs[i].deadline < deadline or least <= @spares[i] }
    invariant least == spare(@shift, @jobs, @now, deadline)
      or any i in 0..at { @jobs[i].deadline >= deadline and least == @spares[i] }

    if job.deadline >= deadline { least = min(least, @spares[at]) }
  }

  max(least, 0)
}

// If finishing this job first would leave an earlier one short, returns the last minute to turn to
// those. That's now if one is short already.
pub fn Workload.switch_by(self, started: Job) -> Minute? {
  require @shift.includes(@now)
  claim (result is none) == @earlier_jobs_fit(started, @now + started.work)
  claim if result is some(last) {
    last >= @now
      and (last == @now or @earlier_jobs_fit(started, last))
      and not @earlier_jobs_fit(started, last + 1)
  }

  earlier = @jobs.filter(job => job.deadline < started.deadline)
  least = try earlier.map(job => @spare_at(job.deadline)).min()
  if started.work <= least { none } else { @now + max(least, 0) }
}

// The jobs that are due before this one are all on time if they're untouched until this minute.
spec fn Workload.earlier_jobs_fit(self, started: Job, minute: Int) -> Bool {
  every job in @jobs {
    job.deadline >= started.deadline or spare(@shift, @jobs, minute, job.deadline) >= 0
  }
}

pub spec fn Workload.spare_by(self, minute: Int) -> Int { spare(@shift, @jobs, @now, minute) }

// This much more work can be done by the deadline with nothing late, and no more than this.
pub spec fn Workload.is_room(self, deadline: Minute, room: Int) -> Bool {
  (room <= 0 or every minute: Minute {
    @spare_by(minute) >= if minute >= deadline { room } else { 0 }
  })
    and any minute: Minute {
      @spare_by(minute) < 0 or (minute >= deadline and @spare_by(minute) <= room)
    }
}

// A new job takes time from its own deadline and from every later one.
proof fn adding_a_job(shift: Shift, jobs: [Job], now: Minute, added: Job) {
  claim is_feasible(shift, jobs + [added], now)
    == (added.work <= spare(shift, jobs, now, added.deadline) and every job in jobs {
      spare(shift, jobs, now, job.deadline)
        >= if job.deadline >= added.deadline { added.work } else { 0 }
    })
}

proof fn after_adding(shift: Shift, jobs: [Job], now: Minute, added: Job) {
  claim is_feasible(shift, jobs + [added], now) == every minute: Minute {
    spare(shift, jobs, now, minute) >= if minute >= added.deadline { added.work } else { 0 }
  }

  feasible_at_every_minute(shift, jobs + [added], now)
}
