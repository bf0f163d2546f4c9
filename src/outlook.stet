// Which stories will make their deadlines, and which the desk has to do something about.
import idmap { Id }
import ./board { Board, Reporter, Story }
import ./capacity { Job, Minute, Workload, is_feasible }

pub type Status =
  | on_time
  // Its reporter lacks this many minutes.
  | short(Int)
  // It has no reporter, but somebody has time for it.
  | open
  | no_taker

pub fn Status.is_flagged(self) -> Bool { self is :short(_) | :no_taker }

pub data Row { story: Id<Story>, status: Status }

// Returns the status of a job that has no reporter.
pub fn unassigned_status(job: Job, workloads: Map<Id<Reporter>, Workload>) -> Status {
  claim result is :open | :no_taker
  claim (result is :open)
    == any _, load in workloads { is_feasible(load.shift, load.jobs + [job], load.now) }

  if workloads.any((_, load) => job.work <= load.room(job.deadline)) { :open } else { :no_taker }
}

pub data Outlook {
  // Every story, in order of deadline.
  rows: List<Row>,
  workloads: Map<Id<Reporter>, Workload>,
}

pub fn Outlook.new(desk: Board, now: Minute) -> Outlook {
  workloads = desk.workloads(now)
  rows = desk.in_deadline_order(desk.stories.ids())
    .map(id => Row { story: id, status: status_of(desk.stories.at(id), workloads) })

  Outlook { rows, workloads }
}

fn status_of(story: Story, workloads: Map<Id<Reporter>, Workload>) -> Status {
  reporter = story.reporter else return unassigned_status(story.brief.job(), workloads)
  spare = workloads[reporter].spare_at(story.brief.deadline)
  if spare < 0 { :short(-spare) } else { :on_time }
}
