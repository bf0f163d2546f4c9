// Puts a story that was cut back on the board.
part proofs/put_back

import idmap { Id }
import ./board {
  Board, Overloaded, Reassignment, Reporter, Story, changes_only_story, is_put_back, jobs_of,
  reassigned,
}
import ./capacity { Job, Minute }

// Why a story came back without the reporter who had it.
pub type LostReporter = has_left | overloaded(Overloaded)

// Adds a story, and gives it to the reporter who had it by the same rule as any assignment. Returns
// its new id, and the reason if they can't have it.
pub fn add_again(edit desk: Board, cut: Story, now: Minute) -> (Id<Story>, LostReporter?) {
  claim is_put_back(old desk, desk, cut, now)

  story = desk.add_story(cut.brief, cut.editor)
  reporter = cut.reporter else return (story, none)
  if not desk.reporters.has(reporter) { return (story, :has_left) }

  change = Reassignment { takers: Map.of_pairs([(story, reporter)]) }
  proof one_more_job(old desk, desk, story, change, reporter, now)
  desk.reassign(change, now) catch overload { return (story, :overloaded(overload)) }

  prove changes_only_story(old desk, desk, story, Story { ..cut, count: none })
  (story, none)
}
