// Shares jobs among reporters so that as many as possible are finished in time.
//
// This is a kind of bin packing, so it takes a search. `Board.reassign` checks whatever comes of
// it.
import ./capacity { Job, Workload }

// How many times the search may weigh a reporter for a job, which takes a fraction of a second.
const usual_effort = 5_000_000

pub data Plan {
  // For each job, the position of the reporter who takes it.
  takers: List<Size?>,
  // False if the search gave up, so another plan might place more. Even then, no job that's left
  // over could be added to this one.
  is_best: Bool,
}

pub fn plan(jobs: [Job], reporters: [Workload], effort: Int = usual_effort) -> Plan {
  order = List.filled_by(jobs.size, at => at).sorted_by(at => jobs[at].deadline)
  var search = Search(order.map(at => Step(jobs[at], reporters)), reporters.size, effort)
  search.explore(0, 0)

  var takers: List<Size?> = List.filled(jobs.size, none)
  for step, at in order { takers[at] = search.best[step] }
  Plan { takers, is_best: not search.gave_up }
}

// The search takes jobs in order of deadline, so all that a reporter has been given so far is due
// by the next job's deadline. That job then fits if it and those together are within their room.
type Step { work: Int, rooms: List<Int> }

fn Step.new(job: Job, reporters: [Workload]) -> Step {
  Step { work: job.work, rooms: reporters.map(reporter => reporter.room(job.deadline)) }
}

type Search {
  steps: List<Step>,
  // For each step, how many jobs from there on somebody could take if they were given no others.
  hopes: List<Int>,
  // The minutes that each reporter has been given on the current path.
  given: List<Int>,
  path: List<Size?>,
  best: List<Size?>,
  best_count: Int = 0,
  effort_left: Int,
  gave_up: Bool = false,
}

fn Search.new(take steps: List<Step>, reporter_count: Size, effort: Int) -> Search {
  var hopes = List.filled(steps.size + 1, 0)
  for at, step in reverse steps {
    hopes[at] = hopes[at + 1] + Int(step.rooms.any(room => step.work <= room))
  }

  nobody: List<Size?> = List.filled(steps.size, none)
  given = List.filled(reporter_count, 0)
  Search { steps, hopes, given, path: nobody, best: nobody, effort_left: effort }
}

// Tries every taker for a job before it tries leaving the job out. So any plan with that job added
// has been seen before the plan without it.
fn Search.explore(edit self, at: Size, placed: Int) {
  if placed + @hopes[at] <= @best_count { return }
  if at == @steps.size {
    (@best, @best_count) = (@path, placed)
    return
  }

  // The first plan is always finished, however little effort is allowed.
  if @effort_left <= 0 and @best_count > 0 {
    @gave_up = true
    return
  }

  @effort_left -= @given.size
  work = @steps[at].work
  for taker in @candidates(at) {
    @given[taker] += work
    @path[at] = taker
    @explore(at + 1, placed + 1)
    @given[taker] -= work
  }

  @path[at] = none
  @explore(at + 1, placed)
}

// Returns who can take this step's job. Whoever has the most time comes first, to spread the work.
fn Search.candidates(self, at: Size) -> List<Size> {
  step = @steps[at]
  var able = List<Size>()
  for reporter, room in step.rooms {
    if @given[reporter] + step.work <= room { able.push(reporter) }
  }

  able.sorted_by(reporter => @given[reporter] - step.rooms[reporter])
}
