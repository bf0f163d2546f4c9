import ./capacity { Minute, Shift, Work }

fn jobs_from(pairs: [(Minute, Work)]) -> List<Job> {
  pairs.map(((deadline, work)) => Job { deadline, work })
}

fn free_until(end: Minute) -> Workload { Workload(Shift { start: 0, end }, [], 0) }

test "work is spread, beginning with whoever has the most time" {
  found = plan(jobs_from([(300, 60), (300, 60)]), [free_until(200), free_until(240)])
  expect found == Plan { takers: [1, 0], is_best: true }
}

test "a short job makes way for a long one that only one reporter can take" {
  found = plan(jobs_from([(60, 30), (120, 120)]), [free_until(120), free_until(30)])
  expect found.takers == [some(1), some(0)]
}

test "one long job is left over in place of two short ones" {
  found = plan(jobs_from([(100, 100), (110, 50), (120, 50)]), [free_until(120)])
  expect found.takers == [none, some(0), some(0)]
}

test "with nobody left, every job is left over" {
  expect plan(jobs_from([(60, 1)]), []) == Plan { takers: [none], is_best: true }
  expect plan([], [free_until(60)]) == Plan { takers: [], is_best: true }
}

test "a search that runs out of effort looks ahead if it may, and otherwise says that it gave up" {
  (jobs, reporters) = (jobs_from([(60, 30), (120, 120)]), [free_until(120), free_until(30)])
  expect plan(jobs, reporters, effort: 0) == Plan { takers: [1, 0], is_best: true }
  expect plan(jobs, reporters, effort: 0, may_look_ahead: false)
    == Plan { takers: [0, none], is_best: false }
}

type Soon = Int where 1 <= it <= 20
type Short = Int where 1 <= it <= 8
data Person { start: Short, length: Soon, jobs: List<(Soon, Short)> }

// The spec's rule, for everyone who receives a job.
fn is_acceptable(jobs: [Job], people: [Person], takers: [Size?]) -> Bool {
  for position, person in people {
    if not takers.has(position) { continue }
    var theirs = person.jobs.map(((deadline, work)) => Job { deadline, work })
    for at, job in jobs {
      if takers[at] == position { theirs.push(job) }
    }

    for job in theirs {
      due = theirs.filter(other => other.deadline <= job.deadline).sum(other => Int(other.work))
      if due > min(job.deadline, person.start + person.length) - person.start { return false }
    }
  }

  true
}

// Tries every way to share out the jobs.
fn most_placed(jobs: [Job], people: [Person]) -> Int {
  choices = people.size + 1
  var most = 0
  for number in 0..choices.pow(jobs.size) {
    takers = List.filled_by(jobs.size, at => Size.of(number / choices.pow(at) % choices - 1))
    if is_acceptable(jobs, people, takers) { most = max(most, takers.count(it => it is not none)) }
  }

  most
}

test "a plan is acceptable, leaves out no job that fits, and is best if it says so" (
  drawn: [(Soon, Short); 5],
  staff: [Person; 3],
  effort: Soon?,
) {
  jobs = drawn.map(((deadline, work)) => Job { deadline, work })
  people = staff.map(person => Person { ..person, jobs: copy person.jobs.first_items(2) })
  workloads = people.map(
    person => Workload(
      Shift { start: person.start, end: person.start + person.length },
      person.jobs.map(((deadline, work)) => Job { deadline, work }),
      0,
    )
  )

  // If the lookahead were too hopeful, plans would still be right, but could take hours.
  steps = jobs.sorted_by(job => job.deadline).map(job => Step(job, workloads))
  expect most_placeable(steps, people.size) == most_placed(jobs, people)

  // It finds the same plan as a search that has time to try every way.
  expect plan(jobs, workloads, effort else 0) == plan(jobs, workloads, may_look_ahead: false)

  found = plan(jobs, workloads, effort else usual_effort, may_look_ahead: false)
  expect is_acceptable(jobs, people, found.takers)
  expect found.is_best or effort is not none
  if found.is_best {
    expect found.takers.count(taker => taker is not none) == most_placed(jobs, people)
  }

  for at, taker in found.takers {
    if taker is not none { continue }
    for position in 0..people.size {
      var more = copy found.takers
      more[at] = position
      expect not is_acceptable(jobs, people, more)
    }
  }
}
