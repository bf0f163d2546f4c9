// Why the search's plans fit, and place as many jobs as any could. A path is the takers of the
// first few steps.
part of planner

spec fn is_in_order(jobs: [Job]) -> Bool {
  every later, job in jobs {
    every earlier in 0..later { jobs[earlier].deadline <= job.deadline }
  }
}

spec fn Step.stands_for(self, job: Job, reporters: [Workload]) -> Bool {
  @work == job.work
    and @rooms.size == reporters.size
    and every at, reporter in reporters { reporter.is_room(job.deadline, @rooms[at]) }
}

spec fn are_steps(steps: [Step], jobs: [Job], reporters: [Workload]) -> Bool {
  steps.size == jobs.size and every at, step in steps { step.stands_for(jobs[at], reporters) }
}

spec fn given_on(steps: [Step], path: [Size?], taker: Int) -> Int {
  claim result >= 0

  if path.size == 0 or path.size > steps.size { return 0 }
  last = path.size - 1
  given_on(steps, path[..last], taker) + if path[last] == taker { steps[last].work } else { 0 }
}

// At each step, all that its taker has been given is within their room.
spec fn is_in_room(steps: [Step], path: [Size?]) -> Bool {
  if path.size == 0 { return true }
  last = path.size - 1
  last < steps.size
    and is_in_room(steps, path[..last])
    and if path[last] is some(taker) {
      taker < steps[last].rooms.size and given_on(steps, path, taker) <= steps[last].rooms[taker]
    }
}

// What holds whenever the search has chosen for this many steps.
spec fn Search.is_at(self, at: Int) -> Bool {
  0 <= at <= @steps.size
    and @path.size == @steps.size
    and @best.size == @steps.size
    and every step in @steps { step.rooms.size == @given.size }
    and every taker, given in @given { given == given_on(@steps, @path[..at], taker) }
    and is_in_room(@steps, @path[..at])
    and is_in_room(@steps, @best)
    and @best_count == placed_on(@best)
    and are_hopes(@steps, @hopes, 0)
    and (not @looks_ahead or @steps.size <= lookahead_limit)
}

// Staying within the rooms is the same as fitting.
proof fn rooms_decide(jobs: [Job], reporters: [Workload], steps: [Step], path: [Size?]) {
  require is_in_order(jobs), are_steps(steps, jobs, reporters), path.size <= jobs.size
  claim is_in_room(steps, path) == fits(jobs, reporters, path)

  if path.size > 0 {
    last = path.size - 1
    before = path[..last]
    rooms_decide(jobs, reporters, steps, before)
    last_job_fits(jobs, reporters, path)
    if path[last] is some(taker) and taker < reporters.size {
      prove steps[last].stands_for(jobs[last], reporters)
      prove every minute: Minute {
        if minute >= jobs[last].deadline {
          work_given(jobs, path, taker, minute) == given_on(steps, path, taker)
        }
      }
    }
  }
}

spec fn has_time(jobs: [Job], path: [Size?], taker: Int, reporter: Workload) -> Bool {
  every minute: Minute {
    work_given(jobs, path, taker, minute) <= reporter.spare_by(minute)
  }
}

proof fn last_job_fits(jobs: [Job], reporters: [Workload], path: [Size?]) {
  require 0 < path.size <= jobs.size

  spec last = path.size - 1
  claim fits(jobs, reporters, path)
    == (fits(jobs, reporters, path[..last])
      and if path[last] is some(taker) {
        taker < reporters.size and has_time(jobs, path, taker, reporters[taker])
      })

  prove every taker: Size, minute: Minute {
    work_given(jobs, path, taker, minute) >= work_given(jobs, path[..last], taker, minute)
      and (path[last] == taker
        or work_given(jobs, path, taker, minute) == work_given(jobs, path[..last], taker, minute))
  }
}

proof fn order_is_ignored(jobs: [Job], reporters: [Workload], takers: [Size?], order: [Int]) {
  require takers.size == jobs.size, is_permutation(order, range_list(0, jobs.size))
  require order.size == jobs.size, every at in order { 0 <= at < jobs.size }

  spec sorted_jobs = order.map(at => jobs[at])
  spec sorted_takers = order.map(at => takers[at])
  claim fits(sorted_jobs, reporters, sorted_takers) == fits(jobs, reporters, takers)
  claim placed_on(sorted_takers) == placed_on(takers)

  prove range_list(0, jobs.size).map(at => takers[at]) == takers
  prove is_permutation(sorted_takers, range_list(0, jobs.size).map(at => takers[at]))
  prove every taker: Size, minute: Minute {
    work_given(sorted_jobs, sorted_takers, taker, minute) == work_given(jobs, takers, taker, minute)
  } by {
    same_work_given(jobs, takers, order, taker, minute)
  }
}

proof fn same_work_given(jobs: [Job], takers: [Size?], order: [Int], taker: Int, minute: Int) {
  require takers.size == jobs.size, is_permutation(order, range_list(0, jobs.size))
  require order.size == jobs.size, every at in order { 0 <= at < jobs.size }
  claim work_given(order.map(at => jobs[at]), order.map(at => takers[at]), taker, minute)
    == work_given(jobs, takers, taker, minute)

  permutation_sum(
    order,
    range_list(0, jobs.size),
    at => if 0 <= at < jobs.size and takers[at] == taker and jobs[at].deadline <= minute {
      jobs[at].work
    } else {
      0
    },
  )
}

spec fn are_hopes(steps: [Step], hopes: [Int], first: Int) -> Bool {
  0 <= first
    and hopes.size == steps.size + 1
    and hopes[steps.size] == 0
    and every at in first..steps.size {
      hopes[at] == hopes[at + 1] + Int(any room in steps[at].rooms { steps[at].work <= room })
    }
}

// No way to finish this path within the rooms would place more than this many.
spec fn is_unbeaten(steps: [Step], path: [Size?], count: Int) -> Bool {
  every rival: List<Size?> {
    if rival.size == steps.size
        and is_in_room(steps, rival)
        and path.size <= rival.size
        and rival[..path.size] == path {
      placed_on(rival) <= count
    }
  }
}

proof fn start_is_in_room(steps: [Step], path: [Size?], size: Int) {
  require is_in_room(steps, path) and 0 <= size <= path.size
  claim is_in_room(steps, path[..size])

  if size < path.size { start_is_in_room(steps, path[..path.size - 1], size) }
}

proof fn hope_is_limit(steps: [Step], hopes: [Int], rival: [Size?], at: Int) {
  require are_hopes(steps, hopes, 0), 0 <= at <= steps.size
  require rival.size == steps.size and is_in_room(steps, rival)
  claim placed_on(rival) <= placed_on(rival[..at]) + hopes[at]
  decreases steps.size - at

  if at < steps.size {
    hope_is_limit(steps, hopes, rival, at + 1)
    start_is_in_room(steps, rival, at + 1)
  }
}

proof fn hopes_are_limits(steps: [Step], hopes: [Int], path: [Size?]) {
  require are_hopes(steps, hopes, 0), path.size <= steps.size
  claim is_unbeaten(steps, path, placed_on(path) + hopes[path.size])

  prove every rival: List<Size?> {
    if rival.size == steps.size and is_in_room(steps, rival) {
      placed_on(rival) <= placed_on(rival[..path.size]) + hopes[path.size]
    }
  } by {
    hope_is_limit(steps, hopes, rival, path.size)
  }
}

// A path's next job goes to one of the candidates, or to nobody.
proof fn every_branch(steps: [Step], path: [Size?], candidates: [Size], count: Int) {
  require path.size < steps.size

  spec step = steps[path.size]

  require every taker: Size {
    if taker < step.rooms.size and given_on(steps, path, taker) + step.work <= step.rooms[taker] {
      candidates.has(taker)
    }
  }

  claim if is_unbeaten(steps, path + [none], count)
      and every taker in candidates { is_unbeaten(steps, path + [some(taker)], count) } {
    is_unbeaten(steps, path, count)
  }
}

proof fn most_in_any_order(jobs: [Job], reporters: [Workload], order: [Int], count: Int) {
  require is_permutation(order, range_list(0, jobs.size))
  require order.size == jobs.size, every at in order { 0 <= at < jobs.size }
  claim if is_most(order.map(at => jobs[at]), reporters, count) { is_most(jobs, reporters, count) }

  prove every rival: List<Size?> {
    if is_most(order.map(at => jobs[at]), reporters, count)
        and rival.size == jobs.size
        and fits(jobs, reporters, rival) {
      placed_on(rival) <= count
    }
  } by {
    order_is_ignored(jobs, reporters, rival, order)
  }
}
