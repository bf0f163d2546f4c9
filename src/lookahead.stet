// Works out how many of a few jobs can be placed. The time doubles with each job, but hardly grows
// with the number of reporters.
//
// Any plan can be made by giving the first reporter all their jobs, then the second, and so on. Of
// two ways to place the same set of jobs like that, the one that hasn't got as far down the line
// leaves at least as much room for the rest. So it's enough to remember that one for each set.
part of planner

// The most jobs to look ahead through. A million sets take about a tenth of a second.
const lookahead_limit = 20

// A set of jobs, with one bit for each.
type JobSet = u32
type Bit = Int where 0 <= it < lookahead_limit

fn has_job(set: JobSet, job: Bit) -> Bool { (set & (JobSet(1) << job)) != 0 }
fn without_job(set: JobSet, job: Bit) -> JobSet { set & ~(JobSet(1) << job) }

// How far down the line a plan has got: whose turn it is, and the minutes that they've been given.
// It's past the last reporter if the jobs don't fit.
data Progress { reporter: Size, minutes: Size }

// Gives the job to the reporter whose turn it is, or else to the next one who has room.
fn Progress.after(self, step: Step) -> Progress {
  claim result.keeps_up(self, step)

  var next = Progress { reporter: @reporter, minutes: @minutes + step.work }
  while next.reporter < step.rooms.size and next.minutes > step.rooms[next.reporter] {
    next = Progress { reporter: next.reporter + 1, minutes: step.work }
  }

  next
}

fn most_placeable(steps: [Step], reporter_count: Size) -> Int {
  proved require steps.size <= lookahead_limit
  proved require every step in steps { step.rooms.size == reporter_count }
  claim is_unbeaten(steps, [], result)

  var least: List<Progress> = [Progress { reporter: 0, minutes: 0 }], most = 0
  for set in 1..JobSet(1) << steps.size {
    // No order of giving out a smaller set gets less far than its entry, and `most` counts those
    // that fit.
    invariant least.size == set and is_table(steps, least, reporter_count, most)

    found = least_progress(steps, least, set, reporter_count)
    least.push(found)
    if found.reporter < reporter_count { most = max(most, set.count_ones()) }
  }

  proof table_is_limit(steps, least, reporter_count, most)
  most
}

// Tries each job in the set as the last to be given out. `least` has the answers for smaller sets.
fn least_progress(steps: [Step], least: [Progress], set: JobSet, reporter_count: Size) -> Progress {
  proved require steps.size <= lookahead_limit and set == least.size
  claim every job in 0..steps.size { is_covered(steps, least, set, job, result) }

  var found = Progress { reporter: reporter_count, minutes: 0 }
  for job, step in steps {
    invariant every tried in 0..job { is_covered(steps, least, set, tried, found) }

    if not has_job(set, job) { continue }
    next = least[without_job(set, job)].after(step)
    if (next.reporter, next.minutes) < (found.reporter, found.minutes) { found = next }
  }

  found
}
