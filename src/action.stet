// What a key, a picker or a form can ask for.
import idmap { Id }
import ./board { Brief, Editor, Reporter, Story }
import ./capacity { Shift }

pub type Action =
  | go_to(Id<Story>)
  // Asks who will edit a new story, since it can't be added without an editor.
  | draft_story(Brief)
  | add_story(Brief, Id<Editor>)
  | set_brief(Id<Story>, Brief)
  | set_notes(Id<Story>, Text)
  // While a reporter is leaving, these two change the proposal and not the board.
  | assign(Id<Story>, Id<Reporter>)
  | unassign(Id<Story>)
  | set_editor(Id<Story>, Id<Editor>)
  // Moves a deadline by this many minutes.
  | bump(Id<Story>, Int)
  | remove_story(Id<Story>)
  | add_reporter(Reporter)
  | set_shift(Id<Reporter>, Shift)
  | begin_departure(Id<Reporter>)
  | propose_again
  | accept_proposal
  | cancel_departure
  | add_editor(Editor)
  | remove_editor(Id<Editor>)

// Returns whether this can change who has time for what.
pub fn Action.affects_plans(self) -> Bool {
  self is :set_brief(_, _) | :bump(_, _) | :remove_story(_) | :add_reporter(_) | :set_shift(_, _)
}
