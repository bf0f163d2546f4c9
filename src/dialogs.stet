// The boxes that open over the board.
import idmap { Id }
import extra/term_ui as ui
import extra/tui { Style }
import ./action { Action }
import ./app { App }
import ./board { Story }
import ./picker { Picker }
import ./tables { muted }

const width = ui.Length.fixed(62)

type Answer = waiting | canceled | chosen(Action)

pub fn show(edit state: App) {
  edit open = state.dialog else return
  answer = match edit open {
    :picker(choices) => pick(edit choices)
    :confirm_cut(story) => confirm_cut(story, state.desk.stories.at(story).brief.title)
  }

  match answer {
    :waiting => {}
    :canceled => state.dialog = none
    :chosen(chosen) => state.perform(chosen)
  }
}

// Draws a dialog that Esc closes.
fn framed(title: Str, content: fn() -> Action?) -> Answer {
  var answer = Answer.waiting
  ui.dialog(title, title, width: width, () => {
    if content() is some(chosen) { answer = :chosen(chosen) }
    if ui.is_pressed(:escape, help: "cancel") { answer = :canceled }
  })

  answer
}

fn pick(edit choices: Picker) -> Answer {
  framed(copy choices.title, () => {
    is_entered = ui.text_input(
      "query",
      edit choices.query,
      placeholder: "Type part of a name, and press Enter",
    )
    if ui.has_changed("typed", choices.query) { choices.row = 0 }
    ui.separator()

    matches = choices.matches()
    if matches.is_empty() { ui.label("Nothing matches.", style: muted) }
    choices.row = ui.list(
      "matches",
      matches.size,
      choices.row,
      takes_focus: false,
      height: :fixed(8),
      at => {
        choice = choices.choice(matches[at])
        ui.row(gap: 2, style: Style { dim: choice.is_unlikely }, () => {
          ui.label(choice.name, width: :fill)
          ui.label(choice.detail)
        })
      },
    )

    if is_entered { choices.choice(try matches.get(choices.row)).action } else { none }
  })
}

fn confirm_cut(story: Id<Story>, title: Str) -> Answer {
  framed("Cut or filed?", () => {
    ui.text("Take {title} off the board? Its notes go with it.")
    if ui.is_pressed(:char('y'), help: "take it off") { some(:remove_story(story)) } else { none }
  })
}
