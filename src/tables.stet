// The tables of stories, reporters and editors.
import extra/term_ui as ui
import extra/tui { Style }
import ./app { App }
import ./board { Story }
import ./capacity { Minute }
import ./outlook { Status }
import ./times { show_minutes }

pub const alarm = Style { color: :red, bold: true }
pub const muted = Style { dim: true }

const story_columns = [
  ui.TableColumn { title: "Story" },
  ui.TableColumn { title: "Due", width: :fit, align: :right },
  ui.TableColumn { title: "Hours", width: :at_most(8), align: :right },
  ui.TableColumn { title: "Reporter", width: :at_most(14) },
  ui.TableColumn { title: "Editor", width: :at_most(12) },
  ui.TableColumn { title: "Status", width: :fixed(14) },
]

const reporter_columns = [
  ui.TableColumn { title: "Name" },
  ui.TableColumn { title: "Shift", width: :fit },
  ui.TableColumn { title: "Stories", width: :fit, align: :right },
  ui.TableColumn { title: "Free", width: :fixed(9), align: :right },
]

const editor_columns = [
  ui.TableColumn { title: "Name" },
  ui.TableColumn { title: "Stories", width: :fit, align: :right },
]

pub fn stories(edit state: App) {
  count = state.outlook.rows.size
  state.story_row = ui.table_list(
    "stories",
    story_columns,
    count,
    state.story_row,
    (at, column) => {
      row = state.outlook.rows[at]
      story = state.desk.stories.at(row.story)
      match column {
        0 => ui.label(story.brief.title)
        1 => ui.label(state.clock.show(story.brief.deadline), align: :right)
        2 => ui.label(hours(story, state.clock.now), align: :right)
        3 => ui.label(
          if state.reporter_of(row.story) is some(id) {
            state.desk.reporters.at(id).name
          } else {
            "-"
          }
        )
        4 => ui.label(state.desk.editors.at(story.editor).name)
        else => status_label(row.status)
      }
    },
  )
}

fn hours(story: Story, now: Minute) -> Text {
  doubt = if story.has_run_out(now) { "?" } else { "" }
  "{running_mark(story.is_running(now))}{show_minutes(story.work_left(now))}{doubt}"
}

fn running_mark(is_running: Bool) -> Str {
  if is_running { "*" } else { "" }
}

// A flag begins with a mark, so that it shows without color too.
fn status_label(status: Status) {
  match status {
    :on_time => ui.label("on time", style: Style { color: :green })
    :check_in => ui.label("! check in", style: alarm)
    :short(minutes) => ui.label("! {show_minutes(minutes)} short", style: alarm)
    :open => ui.label("open", style: Style { color: :yellow })
    :no_taker => ui.label("! no one can", style: alarm)
  }
}

pub fn reporters(edit state: App) {
  count = state.reporters.size
  state.reporter_row = ui.table_list(
    "reporters",
    reporter_columns,
    count,
    state.reporter_row,
    (at, column) => {
      id = state.reporters[at]
      load = state.outlook.workloads[id]
      match column {
        0 => ui.label(state.desk.reporters.at(id).name)
        1 => ui.label(state.clock.show_shift(load.shift))
        2 => ui.label(
          "{running_mark(state.reporters_with_story_running.has(id))}{load.jobs.size}",
          align: :right,
        )
        _ if load.shortfall() > 0 =>
          ui.label("! -{show_minutes(load.shortfall())}", style: alarm, align: :right)
        _ if load.shift.end <= load.now => ui.label("off", style: muted, align: :right)
        else => ui.label(show_minutes(load.room(load.shift.end)), align: :right)
      }
    },
  )
}

pub fn editors(edit state: App) {
  count = state.editors.size
  state.editor_row = ui.table_list(
    "editors",
    editor_columns,
    count,
    state.editor_row,
    (at, column) => {
      row = state.editors[at]
      match column {
        0 => ui.label(state.desk.editors.at(row.editor).name)
        else => ui.label("{row.story_count}", align: :right)
      }
    },
  )
}
