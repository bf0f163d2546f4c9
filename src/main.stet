// deskboard [FOLDER]
//
// A news desk's board of stories, reporters and editors.
import cli
import io
import screen_io { ScreenIo }
import sockets
import system
import terminal
import zone { Zone }
import extra/term_ui as ui
import ./app { App }
import ./board { Board }
import ./capacity { Minute }
import ./notes
import ./notices
import ./saved
import ./store { Store }
import ./times { WallClock }
import ./view

// Shows a news desk's board, which is kept in FOLDER, or else in ./desk.
data Options { folder: cli.File? }

Options is cli.Cli { folder as "FOLDER" }

// How long the program has to finish after a signal such as SIGTERM.
const time_to_stop = 5s
const retry_interval = 2s

type Failure { message: LogLine }

// How the board left the screen. A terminal's failure is held here, so that the board is closed
// before it's reported.
type Exit = ended(ui.Ending) | no_terminal(reason: LogLine)

type State {
  app: App,
  store: Store,
  // The app's revision at the last attempt to save it.
  tried_revision: Int = 0,
  // The file of any notes that were being edited when the program was told to stop.
  rescued_draft: Path? = none,
}

// Only `run_pass`, which reads the clock, runs the view.
claim never uses view.show except [run_pass]

fn current_minute() -> Minute {
  times.minute_of(Clock.now()) else panic("the computer's clock is between 1970 and 9999")
}

// Saves after each change. Deadlines won't wait for a full disk, so after a failure the board goes
// on, and the save is tried again.
fn autosave(edit state: State) {
  if state.tried_revision != state.app.revision { try_to_save(edit state) }
  if state.app.save_problem is not none and ui.every("retry", retry_interval) {
    try_to_save(edit state)
  }
}

fn try_to_save(edit state: State) {
  state.tried_revision = state.app.revision
  state.app.save_problem = none
  state.store.save(state.app.desk, edit state.app.copies) catch e { state.app.save_problem = "{e}" }
}

// Draws the board, and handles a key if there is one.
fn run_pass(edit state: State) {
  // The flags and any reassignment are judged at the minute that the clock shows in this pass.
  claim before view.show(_, now) {
    last Clock.now returned time and times.minute_of(time) == now
  }

  claim before Board.reassign(_, _, now) {
    last Clock.now returned time and times.minute_of(time) == now
  }

  // Another pass follows each change, so saving first lets that one draw how the save went.
  autosave(edit state)
  view.show(edit state.app, current_minute())
}

// Takes over the terminal, runs the view until it ends, and then puts the terminal back.
fn run_on_screen(edit state: State) -> Exit {
  (ending, received) = terminal.full_screen(time_to_stop, screen => with ScreenIo = screen.io() {
    ui.run_with_hand_over(
      edit state,
      (edit draft, edit provider) => with ui.View = edit provider { run_pass(edit draft) },
      on_hand_over: (edit current) => {
        current.rescued_draft = notes.edit_selected(edit current.app, screen)
      },
    )
  }) catch e {
    return :no_terminal("{e}")
  }

  // If a signal stopped the program, it exits by that signal once main has returned.
  if received is some(signal) { Signals.exit_with_signal(signal) }
  :ended(ending)
}

fn report_copies(names: [Text]) {
  for name in names {
    Log.line("deskboard: {system.unquoted_line(notices.of_copy(name))}")
  }
}

fn save_or_print(edit state: State) {
  state.store.close(state.app.desk, edit state.app.copies) catch e {
    report_copies(state.app.copies)
    Console.print(saved.encode(state.app.desk))
    fail Failure { message: "can't save the board, so it's printed above: {e}" }
  }

  report_copies(state.app.copies)

  // The notes are safe now, so a draft that can't be removed is only litter.
  if state.rescued_draft is some(draft) {
    io.remove(draft) catch _ {}
  }
}

// Once the screen has been left nothing else catches signals, and one could cut the last save
// short.
fn close(edit state: State) {
  (_, received) = sockets.until_signal([:term, :int, :hup, :quit], time_to_stop, () => {
    as_cleanup(() => save_or_print(edit state))
  })

  if received is some(signal) { Signals.exit_with_signal(signal) }
}

fn lock(folder: Path) -> io.Lock {
  store.lock(folder) catch e {
    if e.reason is :busy {
      fail Failure { message: "this board is already open elsewhere" }
    }

    fail Failure { message: "can't open the board: {e}" }
  }
}

fn open(folder: Path, take local: Zone) -> State {
  (opened, loaded) = store.open(folder) catch e {
    fail Failure {
      message: match e {
        io.Error(problem) => "can't read the board: {problem}"
        saved.Damaged(damage) => "board.json isn't a valid board: {damage.reason}"
      },
    }
  }

  var shown = App(loaded.desk, WallClock { zone: local, now: current_minute() })
  if notices.of_counts_outside_shift(loaded.counts_outside_shift, shown) is some(warning) {
    shown.notice = warning
  }

  State { app: shown, store: opened }
}

fn run(folder: Path) -> Exit {
  local = zone.local(system.time_zone()) catch e { fail Failure { message: "{e}" } }
  _lock = lock(folder)
  var state = open(folder, local)
  exit = run_on_screen(edit state)
  close(edit state)
  exit
}

fn main() -> u8 {
  options = cli.read<Options>("deskboard") catch e { return cli.report(e) }
  exit = run(options.folder?.path() else "desk") catch failure {
    return io.report(1, "deskboard: {failure.message}")
  }

  match exit {
    :ended(:quit) => 0
    :ended(:interrupted) => 130  // as a shell reports Ctrl-C
    :no_terminal(reason) => io.report(1, "deskboard: can't use the terminal: {reason}")
  }
}
