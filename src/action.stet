// What a key, a picker or a form can ask for.
import idmap { Id }
import ./board {
  Board, Brief, Editor, Name, Overloaded, Reassignment, Reporter, Story, changes_only_editor,
  changes_only_reporter, changes_only_story, is_given_hours, is_given_shift, is_reassigned,
  is_put_back, is_started,
}
import ./capacity { Minute, Shift, Work }
import ./proposal { Proposal }
import ./put_back { LostReporter }

pub type Action =
  | go_to(Id<Story>)
  // Asks who will edit a new story, since it can't be added without an editor.
  | draft_story(Brief)
  | add_story(Brief, Id<Editor>)
  | set_title(Id<Story>, Name)
  | set_deadline(Id<Story>, Minute)
  | set_work(Id<Story>, Work)
  | set_notes(Id<Story>, Text)
  | start_or_pause(Id<Story>)
  // While a reporter is leaving, these two change the proposal and not the board.
  | assign(Id<Story>, Id<Reporter>)
  | unassign(Id<Story>)
  | set_editor(Id<Story>, Id<Editor>)
  // Moves a deadline by this many minutes.
  | bump(Id<Story>, Int)
  | remove_story(Id<Story>)
  // Puts back the story that was last cut. If its editor has been removed, this asks for another.
  | put_back(new_editor: Id<Editor>?)
  | add_reporter(Reporter)
  | set_shift(Id<Reporter>, Shift)
  | begin_departure(Id<Reporter>)
  | propose_again
  | accept_proposal
  | cancel_departure
  | add_editor(Editor)
  | remove_editor(Id<Editor>)

// What came of an action, as far as that moves the selection or calls for a notice.
pub type Outcome =
  | done
  | found(Id<Story>)
  | added(Id<Story>)
  | started(Id<Story>)
  | cut(title: Name)
  | put_back(Id<Story>, LostReporter?)
  | departure_begun

// Why an action wasn't carried out.
pub type Refusal =
  | overloaded(Overloaded)
  | editor_in_use(story_count: Size)
  | name_taken
  | off_the_calendar
  | departure_open
  | no_reporter
  | off_shift(Id<Reporter>)
  | nothing_cut
  | no_editors

// Returns whether this can change what the board would propose. A title can, since the planner is
// given stories that are due together in the order of their titles.
pub fn Action.affects_plans(self) -> Bool {
  self is :set_title(_, _)
    | :set_deadline(_, _)
    | :set_work(_, _)
    | :bump(_, _)
    | :remove_story(_)
    | :add_reporter(_)
    | :set_shift(_, _)
}

// Says whether the board changed just as this action asks, and in no other way.
pub spec fn Action.is_carried_out(
  self,
  before: Board,
  after: Board,
  proposed: Reassignment?,
  last_cut: Story?,
  now: Minute,
) -> Bool {
  match self {
    :add_story(brief, editor) => any id: Id<Story> {
      not before.stories.has(id) and changes_only_story(before, after, id, Story { brief, editor })
    }
    :set_title(id, title) => before.stories.get(id) is some(was)
      and changes_only_story(before, after, id, Story {
        ..was,
        brief: Brief { ..was.brief, title },
      })
    :set_deadline(id, deadline) => before.stories.get(id) is some(was)
      and changes_only_story(before, after, id, Story {
        ..was,
        brief: Brief { ..was.brief, deadline },
      })
    :set_work(id, work) => is_given_hours(before, after, id, work, now)
    :set_notes(id, notes) => before.stories.get(id) is some(was)
      and changes_only_story(before, after, id, Story {
        ..was,
        brief: Brief { ..was.brief, notes },
      })
    :start_or_pause(id) => before.stories.get(id) is some(was)
      and if was.is_running(now) {
        changes_only_story(before, after, id, was.paused(now))
      } else {
        is_started(before, after, id, now)
      }
    :bump(id, minutes) => before.stories.get(id) is some(was)
      and Minute.of(was.brief.deadline + minutes) is some(deadline)
      and changes_only_story(before, after, id, Story {
        ..was,
        brief: Brief { ..was.brief, deadline },
      })
    :set_editor(id, editor) => before.stories.get(id) is some(was)
      and changes_only_story(before, after, id, Story { ..was, editor })
    :assign(_, _) | :unassign(_) if proposed is not none => identical(after, before)
    :assign(id, reporter) => before.stories.get(id) is some(was)
      and changes_only_story(before, after, id, was.handed_to(reporter, now))
    :unassign(id) => before.stories.get(id) is some(was)
      and changes_only_story(before, after, id, was.handed_to(none, now))
    :remove_story(id) => changes_only_story(before, after, id, none)
    :put_back(new_editor) => {
      cut = last_cut else return false
      editor = new_editor else cut.editor
      if before.editors.has(editor) {
        is_put_back(before, after, Story { ..cut, editor }, now)
      } else {
        identical(after, before)
      }
    }
    :add_reporter(reporter) => any id: Id<Reporter> {
      not before.reporters.has(id) and changes_only_reporter(before, after, id, reporter)
    }
    :set_shift(id, shift) => is_given_shift(before, after, id, shift, now)
    :add_editor(editor) => any id: Id<Editor> {
      not before.editors.has(id) and changes_only_editor(before, after, id, editor)
    }
    :remove_editor(id) => changes_only_editor(before, after, id, none)
    :accept_proposal => proposed is some(change) and is_reassigned(before, after, change, now)
    :go_to(_) | :draft_story(_) | :begin_departure(_) | :propose_again | :cancel_departure =>
      identical(after, before)
  }
}

// Says whether a proposal was opened, adjusted or closed just as this action asks. No other action
// closes it, or undoes an adjustment to a story that's still on the board.
pub spec fn Action.steers(self, before: Proposal?, after: Proposal?, desk: Board) -> Bool {
  if self is :begin_departure(leaver) {
    return after is some(opened) and opened.leaver == leaver and opened.origin is not :adjusted
  }

  if self is :accept_proposal | :cancel_departure { return after is none }
  was = before else return after is none
  after is some(proposed) and proposed.leaver == was.leaver and match self {
    :propose_again => proposed.origin is not :adjusted
    :assign(story, taker) => proposed.adjusts(was, story, taker)
    :unassign(story) => proposed.adjusts(was, story, none)
    else => (proposed.origin is :adjusted) == (was.origin is :adjusted)
      and (was.origin is not :adjusted or every id: Id<Story> {
        not desk.stories.has(id) or proposed.takers.get(id) == was.takers.get(id)
      })
  }
}

// Returns the story that's remembered once this action has been carried out. A cut replaces it, and
// it's forgotten only when it's back on the board.
pub spec fn Action.remembered(self, before: Board, last_cut: Story?, now: Minute) -> Story? {
  match self {
    :remove_story(id) => before.stories.get(id).map(story => story.paused(now))
    :put_back(new_editor)
      if last_cut is some(cut) and before.editors.has(new_editor else cut.editor) => none
    else => last_cut
  }
}

// Says whether the board has to turn this action down. It refuses no other, though for adding
// someone that's only tested.
pub spec fn Action.breaks_a_rule(
  self,
  desk: Board,
  proposed: Reassignment?,
  last_cut: Story?,
  now: Minute,
) -> Bool {
  match self {
    :assign(story, taker) => proposed is none
      and not desk.is_in_time(Reassignment { takers: Map.of_pairs([(story, taker)]) }, now)
    :accept_proposal => proposed is some(change) and not desk.is_in_time(change, now)
    :bump(id, minutes) =>
      desk.stories.get(id) is some(story) and Minute.of(story.brief.deadline + minutes) is none
    :start_or_pause(id) => proposed is not none
      or not (desk.stories.get(id)?.reporter is some(reporter)
        and desk.reporters.get(reporter)?.shift is some(shift)
        and shift.start <= now < shift.end)
    :put_back(_) => proposed is not none or last_cut is none or desk.editors.by_id.size() == 0
    :remove_editor(editor) => any id: Id<Story> { desk.stories.get(id)?.editor == editor }
    :add_editor(editor) => desk.has_editor_like(editor.name)
    :add_reporter(reporter) => desk.has_reporter_like(reporter.name)
    else => false
  }
}
