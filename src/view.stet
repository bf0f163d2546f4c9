// The layout of the screen, and what each key does.
import extra/term_ui as ui
import extra/tui { Style }
import ./app { App }
import ./capacity { Minute }
import ./tables { alarm }

pub fn show(edit state: App, now: Minute) {
  // The timer's only job is to make the view run again, and see the new time.
  _ = ui.every("clock", 1s)
  state.set_time(now)

  header(state)
  story_panel(edit state)
  ui.row(height: :percent(30), () => {
    reporter_panel(edit state)
    editor_panel(edit state)
  })

  if ui.is_pressed(:char('q'), help: "quit") { ui.quit() }
  ui.key_help()
}

fn header(state: App) {
  ui.row(gap: 2, padding: (1, 0), () => {
    ui.label("News desk", style: Style { bold: true })
    flagged = state.outlook.rows.count(row => row.status.is_flagged())
    if flagged > 0 { ui.label("{flagged} flagged", style: alarm) }
    ui.spacer()
    ui.label(state.clock.format("%a %-d %b %H:%M", state.clock.now))
  })
}

fn story_panel(edit state: App) {
  ui.panel("Stories", height: :fill, () => tables.stories(edit state))
}

fn reporter_panel(edit state: App) {
  ui.panel("Reporters", width: :weighted(2), () => tables.reporters(edit state))
}

fn editor_panel(edit state: App) {
  ui.panel("Editors", width: :fill, () => tables.editors(edit state))
}
