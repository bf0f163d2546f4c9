// Which stories will make their deadlines, and which the desk has to do something about.
import idmap { Id, IdMap }
import ./board { Board, Reporter, Story, jobs_of }
import ./capacity { Job, Minute, Workload, is_feasible, spare }

pub type Status =
  | on_time
  // It would be on time, but its hours have run out.
  | check_in
  // Its reporter lacks this many minutes.
  | short(Int)
  // It has no reporter, but somebody has time for it.
  | open
  | no_taker

pub fn Status.is_flagged(self) -> Bool { self is :check_in | :short(_) | :no_taker }

pub data Row { story: Id<Story>, status: Status }

// Returns the status of a job that has no reporter.
pub fn unassigned_status(job: Job, workloads: Map<Id<Reporter>, Workload>) -> Status {
  claim result is :open | :no_taker
  claim (result is :open)
    == any _, load in workloads { is_feasible(load.shift, load.jobs + [job], load.now) }

  if workloads.any((_, load) => job.work <= load.room(job.deadline)) { :open } else { :no_taker }
}

// Returns the status of a story whose reporter lacks this many minutes, if it's above zero.
pub fn assigned_status(story: Story, shortfall: Int, now: Minute) -> Status {
  if shortfall > 0 { return :short(shortfall) }
  if story.has_run_out(now) { :check_in } else { :on_time }
}

pub data Outlook {
  // Every story, in order of deadline.
  rows: List<Row>,
  workloads: Map<Id<Reporter>, Workload>,
}

pub fn Outlook.new(desk: Board, now: Minute) -> Outlook {
  claim desk.are_workloads(result.workloads, desk.stories, none, now)
  claim is_permutation(result.rows.map(row => row.story), desk.stories.ids())
  claim every row in result.rows {
    desk.stories.get(row.story) is some(story) and is_true_of(row.status, story, desk, now)
  }

  workloads = desk.workloads(now)
  rows = desk.in_deadline_order(desk.stories.ids())
    .map(id => Row { story: id, status: status_of(desk.stories.at(id), workloads, now) })

  Outlook { rows, workloads }
}

// A story that has a reporter is short by just the minutes that they lack at its deadline. One that
// has none is flagged exactly when nobody could take it.
spec fn is_true_of(status: Status, story: Story, desk: Board, now: Minute) -> Bool {
  reporter = story.reporter
    else return status is :open | :no_taker
      and status.is_flagged() != can_be_taken(story, desk, desk.stories, none, now)
  missing = -spare(
    desk.reporters.at(reporter).shift,
    jobs_of(desk.stories, reporter, now),
    now,
    story.brief.deadline,
  )
  status.is_flagged() == (missing > 0 or story.has_run_out(now))
    and if missing > 0 {
      status is :short(minutes) and minutes == missing
    } else if story.has_run_out(now) {
      status is :check_in
    } else {
      status is :on_time
    }
}

// Somebody who is staying could add this story to theirs, and finish them all in time.
pub spec fn can_be_taken(
  story: Story,
  desk: Board,
  stories: IdMap<Story>,
  leaver: Id<Reporter>?,
  now: Minute,
) -> Bool {
  job = Job { deadline: story.brief.deadline, work: story.work_left(now) }
  any id: Id<Reporter> {
    desk.reporters.get(id) is some(reporter)
      and id != leaver
      and is_feasible(reporter.shift, jobs_of(stories, id, now) + [job], now)
  }
}

fn status_of(story: Story, workloads: Map<Id<Reporter>, Workload>, now: Minute) -> Status {
  reporter = story.reporter else return unassigned_status(story.job(now), workloads)
  assigned_status(story, -workloads[reporter].spare_at(story.brief.deadline), now)
}
