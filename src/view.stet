// The layout of the screen, and what each key does.
import idmap { Id }
import extra/term_ui as ui
import extra/tui { Style }
import ./app { App }
import ./board { Story }
import ./capacity { Minute }
import ./dialogs
import ./form
import ./help
import ./notices
import ./picker
import ./proposal { Proposal }
import ./tables { alarm, muted }

const bump_minutes = 15

pub fn show(edit state: App, now: Minute) {
  claim state.clock.now == now

  // The timer's only job is to make the view run again, and see the new time.
  _ = ui.every("clock", 1s)
  state.set_time(now)

  // A notice lasts until the next key. Keys that arrive together are all handled before the screen
  // is painted, so those mustn't take away the name of a copy.
  if ui.has_changed("copies", state.copies.join(" ")) { state.copies_drawn_at = ui.elapsed() }
  ui.intercept_keys(_ => {
    state.notice.clear()
    if ui.elapsed() > state.copies_drawn_at { state.copies.clear() }
    false
  })

  header(state)
  if state.save_problem is some(problem) { ui.text("Not saved: {problem}", style: alarm) }
  for name in state.copies { ui.text(notices.of_copy(name), style: alarm) }
  story_panel(edit state)
  ui.row(height: :percent(30), () => {
    reporter_panel(edit state)
    editor_panel(edit state)
  })

  if state.proposal is none { board_keys(edit state) } else { proposal_keys(edit state) }
  if ui.is_pressed(:char('R')) { state.dialog = :form(form.new_reporter()) }
  if ui.is_pressed(:char('E')) { state.dialog = :form(form.new_editor()) }
  if ui.is_pressed(:char('/')) {
    state.dialog = :picker(picker.of_stories(state))
    ui.focus("stories")
  }

  if ui.is_pressed(:char('z')) {
    is_accepted = state.perform(:put_back(none))
    if is_accepted { ui.focus("stories") }
  }

  if ui.is_pressed(:char('q')) { ui.quit() }
  if not state.notice.is_empty() { ui.text(state.notice, style: alarm) }
  help.show(state)
  dialogs.show(edit state)
}

fn board_keys(edit state: App) {
  if ui.is_pressed(:char('n')) {
    state.begin_story()
    ui.focus("stories")
  }

  if ui.is_pressed(:char('l')) {
    state.dialog = :picker(picker.of_leavers(state))
    ui.focus("stories")
  }
}

fn proposal_keys(edit state: App) {
  if ui.is_pressed(:char('y')) { state.perform(:accept_proposal) }
  if ui.is_pressed(:char('p')) { state.perform(:propose_again) }
  if ui.is_pressed(:escape) { state.perform(:cancel_departure) }
}

fn header(state: App) {
  ui.row(gap: 2, padding: (1, 0), () => {
    ui.label("News desk", style: Style { bold: true })
    flagged = state.outlook.rows.count(row => row.status.is_flagged())
    if flagged > 0 { ui.label("{flagged} flagged", style: alarm) }
    ui.spacer()
    ui.label(state.clock.format("%a %-d %b %H:%M", state.clock.now))
  })
}

fn story_panel(edit state: App) {
  title = if state.proposal is none { "Stories" } else { "Proposal" }
  ui.panel(title, height: :fill, () => {
    if state.proposal is some(proposed) { proposal_summary(state, proposed) }
    tables.stories(edit state)
    story = state.selected_story() else return
    notes_line(state.desk.stories.at(story).brief.notes)
    story_keys(edit state, story)
  })
}

fn proposal_summary(state: App, proposed: Proposal) {
  name = state.desk.reporters.at(proposed.leaver).name
  count = state.outlook.rows.size
  outcome: Text = if count == 0 {
    "They have no stories"
  } else {
    "Stories with a taker: {proposed.takers.size} of {count}"
  }

  caveat = if proposed.origin is :best_found {
    " There were too many ways to try them all."
  } else {
    ""
  }

  ui.text("{name} is leaving. {outcome}.{caveat}", style: Style { color: :yellow, bold: true })
}

fn notes_line(notes: Str) {
  first = notes.lines().first_where(line => not line.is_blank()) else return
  ui.label("Notes: {first}", style: muted)
}

fn story_keys(edit state: App, story: Id<Story>) {
  brief = state.desk.stories.at(story).brief
  if ui.is_pressed(:char('w')) { state.perform(:start_or_pause(story)) }
  if ui.is_pressed(:char('a')) { state.dialog = :picker(picker.of_takers(state, story)) }

  if ui.is_pressed(:char('u')) { state.perform(:unassign(story)) }
  if ui.is_pressed(:char('e')) {
    state.dialog =
      :picker(picker.of_editors(state, brief.title, editor => :set_editor(story, editor)))
  }

  if ui.is_pressed(:char('b')) { state.perform(:bump(story, bump_minutes)) }

  if ui.is_pressed(:char('B')) { state.perform(:bump(story, -bump_minutes)) }

  if ui.is_pressed(:char('d')) {
    state.dialog = :form(form.change_deadline(story, brief, state.clock))
  }

  if ui.is_pressed(:char('h')) {
    left = state.desk.stories.at(story).work_left(state.clock.now)
    state.dialog = :form(form.change_hours(story, brief, left))
  }

  if ui.is_pressed(:char('t')) { state.dialog = :form(form.change_title(story, brief)) }

  if ui.is_pressed(:char('o')) or ui.is_pressed(:enter) { ui.hand_over() }
  if ui.is_pressed(:char('x')) { state.dialog = :confirm_cut(story) }
}

fn reporter_panel(edit state: App) {
  ui.panel("Reporters (Tab)", width: :weighted(2), () => {
    tables.reporters(edit state)
    id = state.reporters.get(state.reporter_row) else return
    if ui.is_pressed(:char('s')) {
      state.dialog = :form(form.change_shift(id, state.desk.reporters.at(id), state.clock))
    }
  })
}

fn editor_panel(edit state: App) {
  ui.panel("Editors", width: :fill, () => {
    tables.editors(edit state)
    row = state.editors.get(state.editor_row) else return
    if ui.is_pressed(:char('x')) { state.perform(:remove_editor(row.editor)) }
  })
}
