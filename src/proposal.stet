// Who would take each of a departing reporter's stories. The board doesn't change until the editor
// accepts it.
part proofs/proposal

import idmap { Id, IdMap }
import ./board { Board, Reassignment, Reporter, Story, jobs_of, reassigned, reporter_after }
import ./capacity { Job, Minute, Workload, feasible_at_every_minute, is_feasible, work_due_by }
import ./outlook { Outlook, Row, can_be_taken }
import ./planner

pub type Proposal {
  pub readonly leaver: Id<Reporter>,
  pub readonly takers: Map<Id<Story>, Id<Reporter>>,
  pub readonly origin: Origin,
}

pub type Origin =
  // No other proposal would place more stories.
  | best
  // There were too many ways to try them all.
  | best_found
  | adjusted

pub fn Proposal.new(desk: Board, leaver: Id<Reporter>, now: Minute) -> Proposal {
  claim result.leaver == leaver and result.is_fresh(desk, now)

  stories = desk.in_deadline_order(desk.stories_reported_by(leaver))
  staying = desk.workloads_after(Reassignment { takers: Map(), leaver }, now)
  found = planner.plan(stories.map(id => desk.stories.at(id).job(now)), staying.values())

  proof no_repeats(desk.stories, leaver, stories)
  reporters = staying.keys()
  var takers = Map<Id<Story>, Id<Reporter>>()
  for at, story in stories {
    invariant every id, _ in takers { stories[..at].has(id) }
    invariant agree(stories[..at], reporters, found.takers[..at], Reassignment { takers, leaver })

    prove not stories[..at].has(story)
    if found.takers[at] is some(position) { takers[story] = reporters[position] }
  }

  proof plan_is_a_departure(desk, leaver, now, stories, staying, found.takers, Reassignment {
    takers,
    leaver,
  })

  proof most_of_any_departure(desk, leaver, now, stories, staying, planner.placed_on(found.takers))
  Proposal { leaver, takers, origin: if found.is_best { :best } else { :best_found } }
}

// The board would accept it in this minute. If it says that it's best, as it must for up to 20
// stories, no departure that the board would accept finds takers for more of them.
pub spec fn Proposal.is_fresh(self, desk: Board, now: Minute) -> Bool {
  change = Reassignment { takers: @takers, leaver: @leaver }
  @origin is not :adjusted
    and desk.is_well_formed(change)
    and desk.is_in_time(change, now)
    and (@origin is :best or stories_of(desk.stories, @leaver).size > 20)
    and (@origin is not :best or places_most(desk, @leaver, now, placed_by(desk, @leaver, change)))
}

spec fn places_most(desk: Board, leaver: Id<Reporter>, now: Minute, count: Int) -> Bool {
  every rival: Reassignment {
    if rival.leaver == leaver and desk.is_well_formed(rival) and desk.is_in_time(rival, now) {
      placed_by(desk, leaver, rival) <= count
    }
  }
}

spec fn placed_by(desk: Board, leaver: Id<Reporter>, change: Reassignment) -> Int {
  desk.stories.ids().count(id => desk.stories.get(id)?.reporter == leaver and change.takers.has(id))
}

pub fn Proposal.reassignment(self) -> Reassignment {
  Reassignment { takers: @takers, leaver: @leaver }
}

// This may overload the taker, as half of a swap does. The board refuses the proposal if that
// lasts.
pub fn Proposal.set_taker(edit self, story: Id<Story>, taker: Id<Reporter>?) {
  claim @leaver == old @leaver and @adjusts(old self, story, taker)

  if taker is some(reporter) { @takers[story] = reporter } else { _ = @takers.swap_remove(story) }
  @origin = :adjusted
}

// The editor has chosen this story's taker, and every other story has the taker that it had.
pub spec fn Proposal.adjusts(
  self,
  before: Proposal,
  story: Id<Story>,
  taker: Id<Reporter>?,
) -> Bool {
  @origin is :adjusted and every id: Id<Story> {
    @takers.get(id) == if id == story { taker } else { before.takers.get(id) }
  }
}

// Catches up with a change to the board. The editor's own choices are kept if they've made any.
pub fn Proposal.refresh(edit self, desk: Board, now: Minute) {
  claim @leaver == old @leaver
  claim if (old @origin) is :adjusted {
    @origin is :adjusted and every id: Id<Story> {
      @takers.get(id) == if desk.stories.has(id) { (old @takers).get(id) } else { none }
    }
  } else {
    @is_fresh(desk, now)
  }

  if @origin is :adjusted {
    @takers.retain((story, _) => desk.stories.has(story))
  } else {
    self = Proposal(desk, @leaver, now)
  }
}

// Returns how the leaver's stories would fare. One is short if its taker would be late for
// anything, since that's what the board would refuse.
pub fn Proposal.outlook(self, desk: Board, now: Minute) -> Outlook {
  spec after = reassigned(desk.stories, @reassignment(), now)
  claim desk.are_workloads(result.workloads, after, @leaver, now)
  claim is_permutation(result.rows.map(row => row.story), desk.stories_reported_by(@leaver))
  claim every row in result.rows {
    desk.stories.get(row.story) is some(story)
      and if @takers.get(row.story) is some(taker) {
        desk.reporters.get(taker) is some(reporter)
          and if not is_feasible(reporter.shift, jobs_of(after, taker, now), now) {
            row.status is :short(_) and row.status.is_flagged()
          } else {
            row.status is :on_time | :check_in and row.status.is_flagged() == story.has_run_out(now)
          }
      } else {
        row.status is :open | :no_taker
          and row.status.is_flagged() != can_be_taken(story, desk, after, @leaver, now)
      }
  }

  workloads = desk.workloads_after(@reassignment(), now)
  stories = desk.in_deadline_order(desk.stories_reported_by(@leaver))
  rows = stories.map(id => {
    story = desk.stories.at(id)
    taker = @takers.get(id)
      else return Row { story: id, status: outlook.unassigned_status(story.job(now), workloads) }
    Row { story: id, status: outlook.assigned_status(story, workloads[taker].shortfall(), now) }
  })

  // Each row is for the story in its place, so none is left out.
  prove rows.map(row => row.story) == stories
  Outlook { rows, workloads }
}
