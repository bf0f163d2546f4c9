// Gathers each reporter's work.
part of board

pub fn Board.workloads(self, now: Minute) -> Map<Id<Reporter>, Workload> {
  claim @are_workloads(result, @stories, none, now)

  @workloads_from(@stories, none, now)
}

// Returns what each reporter who stays would have after a reassignment, whether or not it fits.
pub fn Board.workloads_after(
  self,
  change: Reassignment,
  now: Minute,
) -> Map<Id<Reporter>, Workload> {
  claim @are_workloads(result, reassigned(@stories, change, now), change.leaver, now)

  @workloads_from(reassigned(@stories, change, now), change.leaver, now)
}

fn Board.workloads_from(
  self,
  stories: IdMap<Story>,
  leaver: Id<Reporter>?,
  now: Minute,
) -> Map<Id<Reporter>, Workload> {
  claim @are_workloads(result, stories, leaver, now)

  staying = @reporters.by_id.ids().filter(id => id != leaver)
  Map.of(staying, id => (id, workload(stories, id, @reporters.at(id).shift, now)))
}

fn workload(stories: IdMap<Story>, reporter: Id<Reporter>, shift: Shift, now: Minute) -> Workload {
  claim result.jobs == jobs_of(stories, reporter, now)
    and result.shift == shift
    and result.now == now

  var jobs = List<Job>()
  for story in stories.values {
    if story.reporter == reporter { jobs.push(story.job(now)) }
  }

  Workload(shift, jobs, now)
}
