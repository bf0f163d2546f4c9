// What the screen says until the next key.
import idmap { Id }
import ./action { Outcome, Refusal }
import ./app { App }
import ./board { Board, Overloaded, Story }
import ./put_back { LostReporter }
import ./times { show_minutes }

pub const needs_editor = "Every story needs an editor. Press E to add one."

pub fn of_refusal(refusal: Refusal, desk: Board) -> Text {
  match refusal {
    :overloaded(overload) => "Refused: {would_be_short(overload, desk)}."
    :editor_in_use(story_count) =>
      "Refused: that editor still has {story_count.with_noun("story", "stories")}."
    :name_taken => "Refused: someone already has that name."
    :off_the_calendar => "Refused: the deadline can't move that far."
    :departure_open => "Refused: finish the departure first."
    :no_reporter => "Refused: the story has no reporter."
    :off_shift(reporter) => "Refused: {desk.reporters.at(reporter).name} isn't on shift."
    :nothing_cut => "Refused: there's no story to put back."
    :no_editors => needs_editor
  }
}

fn would_be_short(overload: Overloaded, desk: Board) -> Text {
  "{desk.reporters.at(overload.reporter).name} would be {show_minutes(overload.shortfall)} short"
}

// The tables have to be up to date with the action.
pub fn of_outcome(outcome: Outcome, state: App) -> Text? {
  match outcome {
    :started(story) => switch_warning(story, state)
    :cut(title) => {
      offer = if state.proposal is none { " Press z to put it back." } else { "" }
      "Took {title} off the board.{offer}"
    }
    :put_back(story, lost) => back_without_reporter(story, try lost, state.desk)
    :done | :found(_) | :added(_) | :departure_begun => none
  }
}

// Says when a reporter has to leave the story that they've started for one that's due earlier.
fn switch_warning(started: Id<Story>, state: App) -> Text? {
  story = state.desk.stories.at(started)
  reporter = story.reporter else panic("a running story has a reporter")
  minute = try state.outlook.workloads[reporter].switch_by(story.job(state.clock.now))
  first = state.outlook.rows.first_where(row => state.reporter_of(row.story) == reporter)
    else panic("the table lists every story")

  name = state.desk.reporters.at(reporter).name
  title = state.desk.stories.at(first.story).brief.title
  "{name} must switch to {title} by {state.clock.show(minute)}."
}

fn back_without_reporter(story: Id<Story>, lost: LostReporter, desk: Board) -> Text {
  title = desk.stories.at(story).brief.title
  match lost {
    :has_left => "Put {title} back with no reporter, since the one who had it has left."
    :overloaded(overload) =>
      "Put {title} back with no reporter, since {would_be_short(overload, desk)}."
  }
}

// Points out the stories whose saved count began outside their reporter's shift, if there are any.
pub fn of_counts_outside_shift(stories: Set<Id<Story>>, state: App) -> Text? {
  first = try state.outlook.rows.first_where(row => stories.has(row.story))
  story = state.desk.stories.at(first.story)
  reporter = story.reporter else panic("a story with a count has a reporter")
  name = state.desk.reporters.at(reporter).name
  more: Text = if stories.size > 1 { " Likewise for {stories.size - 1} more." } else { "" }
  "{story.brief.title}'s count began outside {name}'s shift. Check its hours.{more}"
}

pub fn of_copy(name: Str) -> Text {
  "board.json was changed elsewhere. That version is kept as {name}"
}
