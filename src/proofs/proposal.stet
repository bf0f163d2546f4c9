// Why the planner's rule, which is about positions in lists, is the same as the board's.
part of proposal

spec fn work_if_due(stories: IdMap<Story>, id: Id<Story>, now: Minute, minute: Minute) -> Int {
  story = stories.get(id) else return 0
  if story.brief.deadline <= minute { story.work_left(now) } else { 0 }
}

spec fn stories_of(stories: IdMap<Story>, reporter: Id<Reporter>) -> [Id<Story>] {
  stories.ids().filter(id => stories.get(id)?.reporter == reporter)
}

spec fn jobs_for(stories: IdMap<Story>, ids: [Id<Story>], now: Minute) -> [Job] {
  ids.map(id => if stories.get(id) is some(story) {
    Job { deadline: story.brief.deadline, work: story.work_left(now) }
  } else {
    Job { deadline: 0, work: 1 }
  })
}

proof fn no_repeats(stories: IdMap<Story>, reporter: Id<Reporter>, ids: [Id<Story>]) {
  require is_permutation(ids, stories_of(stories, reporter))
  claim every later, id in ids {
    every earlier in 0..later { ids[earlier] != id }
  }
}

proof fn work_by_ids(stories: IdMap<Story>, reporter: Id<Reporter>, now: Minute, minute: Minute) {
  claim work_due_by(jobs_of(stories, reporter, now), minute)
    == stories.ids().sum(id => if stories.get(id)?.reporter == reporter {
      work_if_due(stories, id, now, minute)
    } else {
      0
    })

  prove every at, id in stories.ids() { stories.get(id) == stories.values[at] }
}

// A story that changes hands is paused, which leaves it with the work that it had at this minute.
proof fn work_after(
  stories: IdMap<Story>,
  change: Reassignment,
  taker: Id<Reporter>,
  now: Minute,
  minute: Minute,
) {
  spec after = reassigned(stories, change, now)
  claim work_due_by(jobs_of(after, taker, now), minute)
    == stories.ids().sum(id => if reporter_after(change, id, stories.get(id)?.reporter) == taker {
      work_if_due(stories, id, now, minute)
    } else {
      0
    })

  prove every id in stories.ids() {
    work_if_due(after, id, now, minute) == work_if_due(stories, id, now, minute)
      and after.get(id)?.reporter == reporter_after(change, id, stories.get(id)?.reporter)
  }

  work_by_ids(after, taker, now, minute)
}

// A taker's work is what they had, and what they gain from the leaver.
proof fn work_gained(
  desk: Board,
  leaver: Id<Reporter>,
  change: Reassignment,
  taker: Id<Reporter>,
  now: Minute,
  minute: Minute,
) {
  require change.leaver == leaver and desk.is_well_formed(change) and taker != leaver

  spec before = reassigned(desk.stories, Reassignment { takers: Map(), leaver }, now)
  spec after = reassigned(desk.stories, change, now)
  claim work_due_by(jobs_of(after, taker, now), minute)
    == work_due_by(jobs_of(before, taker, now), minute)
      + stories_of(desk.stories, leaver).sum(id => if change.takers.get(id) == taker {
        work_if_due(desk.stories, id, now, minute)
      } else {
        0
      })

  work_after(desk.stories, Reassignment { takers: Map(), leaver }, taker, now, minute)
  work_after(desk.stories, change, taker, now, minute)
}

// What the planner is told: the leaver's stories in some order, and everyone else's workloads.
spec fn is_problem(
  desk: Board,
  leaver: Id<Reporter>,
  now: Minute,
  stories: [Id<Story>],
  staying: Map<Id<Reporter>, Workload>,
) -> Bool {
  is_permutation(stories, stories_of(desk.stories, leaver))
    and desk.are_workloads(
      staying,
      reassigned(desk.stories, Reassignment { takers: Map(), leaver }, now),
      leaver,
      now,
    )
}

// The plan and the reassignment give each story to the same person.
spec fn agree(
  stories: [Id<Story>],
  reporters: [Id<Reporter>],
  plan: [Size?],
  change: Reassignment,
) -> Bool {
  plan.size == stories.size and every at, story in stories {
    if plan[at] is some(position) {
      position < reporters.size and change.takers.get(story) == reporters[position]
    } else {
      not change.takers.has(story)
    }
  }
}

proof fn same_work(
  desk: Board,
  leaver: Id<Reporter>,
  now: Minute,
  stories: [Id<Story>],
  staying: Map<Id<Reporter>, Workload>,
  plan: [Size?],
  change: Reassignment,
  position: Size,
  minute: Minute,
) {
  require is_problem(desk, leaver, now, stories, staying),
    agree(stories, staying.keys(), plan, change)
  require change.leaver == leaver and desk.is_well_formed(change) and position < staying.size

  spec taker = staying.keys()[position]
  claim work_due_by(jobs_of(reassigned(desk.stories, change, now), taker, now), minute)
    == work_due_by(staying.values()[position].jobs, minute)
      + planner.work_given(jobs_for(desk.stories, stories, now), plan, position, minute)

  work_gained(desk, leaver, change, taker, now, minute)
  permutation_sum(
    stories,
    stories_of(desk.stories, leaver),
    id => if change.takers.get(id) == taker {
      work_if_due(desk.stories, id, now, minute)
    } else {
      0
    },
  )
  prove every at, story in stories {
    desk.stories.has(story) and (plan[at] == position) == (change.takers.get(story) == taker)
  }

  prove planner.work_given(jobs_for(desk.stories, stories, now), plan, position, minute)
    == stories.sum(id => if change.takers.get(id) == taker {
      work_if_due(desk.stories, id, now, minute)
    } else {
      0
    })
}

proof fn same_verdict(
  desk: Board,
  leaver: Id<Reporter>,
  now: Minute,
  stories: [Id<Story>],
  staying: Map<Id<Reporter>, Workload>,
  plan: [Size?],
  change: Reassignment,
  position: Size,
) {
  require is_problem(desk, leaver, now, stories, staying),
    agree(stories, staying.keys(), plan, change)
  require change.leaver == leaver and desk.is_well_formed(change) and position < staying.size

  spec taker = staying.keys()[position]
  spec load = staying.values()[position]
  spec jobs = jobs_of(reassigned(desk.stories, change, now), taker, now)
  claim desk.reporters.get(taker) is some(reporter)
    and is_feasible(reporter.shift, jobs, now) == every minute: Minute {
      planner.work_given(jobs_for(desk.stories, stories, now), plan, position, minute)
        <= load.spare_by(minute)
    }

  prove staying.get(taker) == load
  feasible_at_every_minute(load.shift, jobs, now)
  prove every minute: Minute {
    work_due_by(jobs, minute)
      == work_due_by(load.jobs, minute)
        + planner.work_given(jobs_for(desk.stories, stories, now), plan, position, minute)
  } by {
    same_work(desk, leaver, now, stories, staying, plan, change, position, minute)
  }
}

proof fn plan_is_a_departure(
  desk: Board,
  leaver: Id<Reporter>,
  now: Minute,
  stories: [Id<Story>],
  staying: Map<Id<Reporter>, Workload>,
  plan: [Size?],
  change: Reassignment,
) {
  require is_problem(desk, leaver, now, stories, staying),
    agree(stories, staying.keys(), plan, change)
  require change.leaver == leaver, every id, _ in change.takers { stories.has(id) }
  claim desk.is_well_formed(change)
  claim desk.is_in_time(change, now)
    == planner.fits(jobs_for(desk.stories, stories, now), staying.values(), plan)
  claim placed_by(desk, leaver, change) == planner.placed_on(plan)

  prove desk.is_well_formed(change)
  prove every position in 0..staying.size {
    desk.reporters.get(staying.keys()[position]) is some(reporter)
      and is_feasible(
        reporter.shift,
        jobs_of(reassigned(desk.stories, change, now), staying.keys()[position], now),
        now,
      )
        == every minute: Minute {
          planner.work_given(jobs_for(desk.stories, stories, now), plan, position, minute)
            <= staying.values()[position].spare_by(minute)
        }
  } by {
    same_verdict(desk, leaver, now, stories, staying, plan, change, position)
  }

  prove planner.placed_on(plan) == stories.count(id => change.takers.has(id))
  prove stories.count(id => change.takers.has(id))
    == stories_of(desk.stories, leaver).count(id => change.takers.has(id))
}

proof fn most_of_any_departure(
  desk: Board,
  leaver: Id<Reporter>,
  now: Minute,
  stories: [Id<Story>],
  staying: Map<Id<Reporter>, Workload>,
  count: Int,
) {
  require is_problem(desk, leaver, now, stories, staying)
  claim if planner.is_most(jobs_for(desk.stories, stories, now), staying.values(), count) {
    places_most(desk, leaver, now, count)
  }

  prove every rival: Reassignment {
    if planner.is_most(jobs_for(desk.stories, stories, now), staying.values(), count)
        and rival.leaver == leaver
        and desk.is_well_formed(rival)
        and desk.is_in_time(rival, now) {
      placed_by(desk, leaver, rival) <= count
    }
  } by {
    plan = stories.map(story => position_of(staying.keys(), rival.takers.get(story)))
    prove every id, taker in rival.takers { stories.has(id) and staying.keys().has(taker) }
    prove agree(stories, staying.keys(), plan, rival)
    plan_is_a_departure(desk, leaver, now, stories, staying, plan, rival)
  }
}

spec fn position_of(reporters: [Id<Reporter>], taker: Id<Reporter>?) -> Size? {
  reporters.find(try taker)
}
