// What the screen says about an action, until the next key.
import ./action { Refusal }
import ./board { Board, Overloaded }
import ./times { show_minutes }

pub const needs_editor = "Every story needs an editor. Press E to add one."

pub fn of_refusal(refusal: Refusal, desk: Board) -> Text {
  match refusal {
    :overloaded(overload) => "Refused: {would_be_short(overload, desk)}."
    :editor_in_use(story_count) =>
      "Refused: that editor still has {story_count.with_noun("story", "stories")}."
    :name_taken => "Refused: someone already has that name."
    :off_the_calendar => "Refused: the deadline can't move that far."
    :departure_open => "Refused: finish the departure first."
    :no_reporter => "Refused: the story has no reporter."
    :off_shift(reporter) => "Refused: {desk.reporters.at(reporter).name} isn't on shift."
    :nothing_cut => "Refused: there's no story to put back."
    :no_editors => needs_editor
  }
}

fn would_be_short(overload: Overloaded, desk: Board) -> Text {
  "{desk.reporters.at(overload.reporter).name} would be {show_minutes(overload.shortfall)} short"
}
