// The boxes that open over the board.
import idmap { Id }
import extra/term_ui as ui
import extra/tui { Style }
import ./action { Action }
import ./app { App }
import ./board { Story }
import ./form { Form }
import ./picker { Picker }
import ./tables { muted }
import ./times { WallClock }

const width = ui.Length.fixed(62)
const label_width = ui.Length.fixed(10)

type Answer = waiting | canceled | chosen(Action)

pub fn show(edit state: App) {
  edit open = state.dialog else return
  answer = match edit open {
    :form(filled) => fill_in(edit filled, state.clock, edit state.notice)
    :picker(choices) => pick(edit choices)
    :confirm_cut(story) => confirm_cut(story, state.desk.stories.at(story).brief.title)
  }

  match answer {
    :waiting => {}
    :canceled => state.dialog = none
    :chosen(chosen) => state.perform(chosen)
  }
}

// Draws a dialog that Esc closes.
fn framed(title: Str, content: fn() -> Action?) -> Answer {
  var answer = Answer.waiting
  ui.dialog(title, title, width: width, () => {
    if content() is some(chosen) { answer = :chosen(chosen) }
    if ui.is_pressed(:escape) { answer = :canceled }
  })

  answer
}

// Enter submits the form if it can, and otherwise goes to the first field that needs attention.
fn fill_in(edit filled: Form, clock: WallClock, edit notice: Text) -> Answer {
  framed(copy filled.title, () => {
    var entered_in: form.Kind? = none
    for edit field in filled.fields {
      if form_field(edit field, clock) { entered_in = field.kind }
    }

    current = try entered_in
    filled.submit(clock) catch invalid {
      if invalid.kind == current { notice = "{current.label} should be {current.hint}." }
      ui.focus(invalid.kind.name)
      return none
    }
  })
}

// Returns true when Enter is pressed in this field.
fn form_field(edit field: form.Field, clock: WallClock) -> Bool {
  var is_entered = false
  ui.row(() => {
    ui.label(field.kind.label, style: Style { bold: true }, width: label_width)
    is_entered = ui.text_input(field.kind.name, edit field.text, placeholder: field.placeholder)
  })

  ui.row(() => {
    ui.label("", width: label_width)
    if field.reading(clock) is some(reading) {
      ui.label(reading, style: Style { color: :green })
    } else {
      ui.label(field.kind.hint, style: muted)
    }
  })

  is_entered
}

fn pick(edit choices: Picker) -> Answer {
  framed(copy choices.title, () => {
    is_entered = ui.text_input(
      "query",
      edit choices.query,
      placeholder: "Type part of a name, and press Enter",
    )
    if ui.has_changed("typed", choices.query) { choices.row = 0 }
    ui.separator()

    matches = choices.matches()
    if matches.is_empty() { ui.label("Nothing matches.", style: muted) }
    choices.row = ui.list(
      "matches",
      matches.size,
      choices.row,
      takes_focus: false,
      height: :fixed(8),
      at => {
        choice = choices.choice(matches[at])
        ui.row(gap: 2, style: Style { dim: choice.is_unlikely }, () => {
          ui.label(choice.name, width: :fill)
          ui.label(choice.detail)
        })
      },
    )

    if is_entered { choices.choice(try matches.get(choices.row)).action } else { none }
  })
}

fn confirm_cut(story: Id<Story>, title: Str) -> Answer {
  framed("Cut or filed?", () => {
    ui.text("Take {title} off the board? Its notes go with it.")
    if ui.is_pressed(:char('y')) { some(:remove_story(story)) } else { none }
  })
}
