// Shares jobs among reporters so that as many as possible are finished in time.
//
// This is a kind of bin packing, so it takes a search.
part lookahead, proofs/lookahead, proofs/planner

import ./capacity { Job, Minute, Work, Workload }

// How many times the search may weigh a reporter for a job before it looks ahead or gives up. That
// takes a fraction of a second.
const usual_effort = 5_000_000

pub data Plan {
  // For each job, the position of the reporter who takes it.
  takers: List<Size?>,
  // False if the search gave up, so another plan might place more. Even then, no job that's left
  // over could be added to this one.
  is_best: Bool,
}

// Whoever takes a job has time, by every minute, for all that they've been given that's due by
// then.
pub spec fn fits(jobs: [Job], reporters: [Workload], takers: [Size?]) -> Bool {
  every choice in takers {
    if choice is some(taker) {
      taker < reporters.size and every minute: Minute {
        work_given(jobs, takers, taker, minute) <= reporters[taker].spare_by(minute)
      }
    }
  }
}

pub spec fn work_given(jobs: [Job], takers: [Size?], taker: Int, minute: Int) -> Int {
  range_list(0, min(jobs.size, takers.size))
    .sum(at => if takers[at] == taker and jobs[at].deadline <= minute { jobs[at].work } else { 0 })
}

pub spec fn placed_on(takers: [Size?]) -> Int { takers.count(choice => choice is not none) }

// No way to share out the jobs that fits would place more than this many.
pub spec fn is_most(jobs: [Job], reporters: [Workload], count: Int) -> Bool {
  every rival: List<Size?> {
    if rival.size == jobs.size and fits(jobs, reporters, rival) { placed_on(rival) <= count }
  }
}

pub fn plan(
  jobs: [Job],
  reporters: [Workload],
  effort: Int = usual_effort,
  may_look_ahead: Bool = true,
) -> Plan {
  claim result.takers.size == jobs.size and fits(jobs, reporters, result.takers)
  claim if result.is_best { is_most(jobs, reporters, placed_on(result.takers)) }
  claim if may_look_ahead and jobs.size <= 20 { result.is_best }

  order = List.filled_by(jobs.size, at => at).sorted_by(at => jobs[at].deadline)
  found = plan_in_order(order.map(at => jobs[at]), reporters, effort, may_look_ahead)

  var takers: List<Size?> = List.filled(jobs.size, none)
  for step, at in order { takers[at] = found.takers[step] }

  prove order.map(at => takers[at]) == found.takers
  proof order_is_ignored(jobs, reporters, takers, order)
  proof most_in_any_order(jobs, reporters, order, placed_on(takers))
  Plan { takers, is_best: found.is_best }
}

fn plan_in_order(jobs: [Job], reporters: [Workload], effort: Int, may_look_ahead: Bool) -> Plan {
  proved require is_in_order(jobs)
  claim result.takers.size == jobs.size and fits(jobs, reporters, result.takers)
  claim if result.is_best { is_most(jobs, reporters, placed_on(result.takers)) }
  claim if may_look_ahead and jobs.size <= lookahead_limit { result.is_best }

  steps = jobs.map(job => Step(job, reporters))
  var search = Search(steps, reporters.size, effort)
  search.explore(0, 0)

  // Looking ahead always finds the best plan, but most desks are settled sooner without it.
  if search.gave_up and may_look_ahead and jobs.size <= lookahead_limit {
    (search.looks_ahead, search.gave_up) = (true, false)
    search.explore(0, 0)
  }

  proof rooms_decide(jobs, reporters, search.steps, search.best)
  Plan { takers: search.best, is_best: not search.gave_up }
}

// The search takes jobs in order of deadline, so all that a reporter has been given so far is due
// by the next job's deadline. That job then fits if it and those together are within their room.
type Step { work: Work, rooms: List<Int> }

fn Step.new(job: Job, reporters: [Workload]) -> Step {
  claim result.stands_for(job, reporters)

  Step { work: job.work, rooms: reporters.map(reporter => reporter.room(job.deadline)) }
}

type Search {
  steps: List<Step>,
  // For each step, how many jobs from there on somebody could take if they were given no others.
  hopes: List<Int>,
  // The minutes that each reporter has been given on the current path.
  given: List<Int>,
  path: List<Size?>,
  best: List<Size?>,
  best_count: Int = 0,
  effort_left: Int,
  gave_up: Bool = false,
  looks_ahead: Bool = false,
}

fn Search.new(take steps: List<Step>, reporter_count: Size, effort: Int) -> Search {
  proved require every step in steps { step.rooms.size == reporter_count }
  claim identical(result.steps, old steps) and result.is_at(0)

  var hopes = List.filled(steps.size + 1, 0)
  for at, step in reverse steps {
    hopes[at] = hopes[at + 1] + Int(step.rooms.any(room => step.work <= room))
  }

  nobody: List<Size?> = List.filled(steps.size, none)
  given = List.filled(reporter_count, 0)
  Search { steps, hopes, given, path: nobody, best: nobody, effort_left: effort }
}

// Tries every taker for a job before it tries leaving the job out. So any plan with that job added
// has been seen before the plan without it.
fn Search.explore(edit self, at: Size, placed: Int) {
  proved require @is_at(at) and placed == placed_on(@path[..at])
  claim @is_at(at) and @path[..at] == (old @path)[..at]
  claim identical(@steps, old @steps) and @given == old @given
  claim @best_count >= old @best_count and (@gave_up or not old @gave_up)
  claim @gave_up or is_unbeaten(@steps, (old @path)[..at], @best_count)
  claim @looks_ahead == old @looks_ahead and if @looks_ahead { @gave_up == old @gave_up }

  most = placed + @most_to_come(at)
  if most <= @best_count { return }
  if at == @steps.size {
    (@best, @best_count) = (@path, placed)
    return
  }

  // The first plan is always finished, however little effort is allowed.
  if @effort_left <= 0 and @best_count > 0 and not @looks_ahead {
    @gave_up = true
    return
  }

  @effort_left -= @given.size
  work = @steps[at].work
  spec so_far = @path[..at]
  candidates = @candidates(at)
  for tried, taker in candidates {
    invariant @is_at(at) and @path[..at] == so_far
    invariant @best_count >= old @best_count and (@gave_up or not old @gave_up)
    invariant @looks_ahead == old @looks_ahead and if @looks_ahead { @gave_up == old @gave_up }
    invariant @gave_up or every i in 0..tried {
      is_unbeaten(@steps, so_far + [some(candidates[i])], @best_count)
    }

    @given[taker] += work
    @path[at] = taker
    @explore(at + 1, placed + 1)
    @given[taker] -= work
    if most <= @best_count { return }
  }

  @path[at] = none
  @explore(at + 1, placed)
  proof every_branch(@steps, so_far, candidates, @best_count)
}

// Returns a limit on how many more jobs the current path can place. Looking ahead makes it exact,
// so that the search never enters a dead end.
fn Search.most_to_come(self, at: Size) -> Int {
  proved require @is_at(at)
  claim is_unbeaten(@steps, @path[..at], placed_on(@path[..at]) + result)

  proof hopes_are_limits(@steps, @hopes, @path[..at])
  if not @looks_ahead { return @hopes[at] }

  rest = @steps[at..].map(step => Step {
    work: step.work,
    rooms: List.filled_by(@given.size, taker => step.rooms[taker] - @given[taker]),
  })

  most = most_placeable(rest, @given.size)
  proof rest_is_limit(rest, @steps, @path[..at], most)
  most
}

// Returns who can take this step's job. Whoever has the most time comes first, to spread the work.
fn Search.candidates(self, at: Size) -> List<Size> {
  proved require at < @steps.size and @steps[at].rooms.size == @given.size
  claim every taker: Size {
    result.has(taker)
      == (taker < @given.size and @given[taker] + @steps[at].work <= @steps[at].rooms[taker])
  }

  step = @steps[at]
  var able = List<Size>()
  for reporter, room in step.rooms {
    if @given[reporter] + step.work <= room { able.push(reporter) }
  }

  able.sorted_by(reporter => @given[reporter] - step.rooms[reporter])
}
