// The two rows at the foot of the screen that list the keys. `ui.key_help` wraps to a different
// height for each table, which would make the whole board jump.
import extra/term_ui as ui
import extra/tui { Run, Style }
import ./app { App }

pub fn show(state: App) {
  if state.dialog is some(open) {
    key_row(match open {
      :form(_) => "Enter confirm, Tab next field"
      :picker(_) => "Enter pick, Up/Down move"
      :confirm_cut(_) => "y take it off"
    })

    return key_row("Esc cancel")
  }

  key_row(table_keys(state))

  // The first row has no room for this key.
  work = if ui.has_focus("stories") and state.selected_story() is not none {
    "w work, "
  } else {
    ""
  }

  key_row(
    if state.proposal is none {
      "{work}n new story, R/E new reporter/editor, l reporter leaves, / find, q quit"
    } else {
      "y accept, p propose again, Esc cancel, R/E new reporter/editor, / find, q quit"
    }
  )
}

fn table_keys(state: App) -> Str {
  if ui.has_focus("reporters") { return "s change shift, Tab editors" }
  if ui.has_focus("editors") { return "x remove, Tab stories" }
  if state.selected_story() is none { return "Tab reporters" }
  "a assign, u unassign, e editor, b bump, d due, h hours, t title, o notes, x cut"
}

// Each item in the list is a key, and then what it does.
fn key_row(list: Str) {
  var runs = List<Run>()
  for item in list.split_text(", ") {
    (key, _) = item.cut(' ')
    if not runs.is_empty() { runs.push(Run { text: "  " }) }
    runs.push(Run { text: key, style: Style { color: :cyan, bold: true } })
    runs.push(Run { text: item[key.size..] })
  }

  ui.styled_text(runs, wraps: false)
}
