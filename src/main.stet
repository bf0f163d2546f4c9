// deskboard
//
// A news desk's board of stories, reporters and editors.
import cli
import io
import screen_io { ScreenIo }
import system
import terminal
import zone
import extra/term_ui as ui
import ./app { App }
import ./board { Board }
import ./capacity { Minute }
import ./times { WallClock }
import ./view

// Shows a news desk's stories, reporters and editors.
data Options is cli.Cli {}

// How long the program has to finish after a signal such as SIGTERM.
const time_to_stop = 5s

fn current_minute() -> Minute {
  times.minute_of(Clock.now()) else panic("the computer's clock is between 1970 and 9999")
}

// Takes over the terminal, runs the view until it ends, and then puts the terminal back.
fn run_on_screen(edit app: App) -> ui.Ending {
  (ending, received) = terminal.full_screen(time_to_stop, screen => with ScreenIo = screen.io() {
    ui.run(edit app, (edit draft, edit provider) => with ui.View = edit provider {
      view.show(edit draft, current_minute())
    })
  })

  // If a signal stopped the program, it exits by that signal once main has returned.
  if received is some(signal) { Signals.exit_with_signal(signal) }
  ending
}

fn main() -> u8 {
  _ = cli.read<Options>("deskboard") catch e { return cli.report(e) }
  local = zone.local(system.time_zone()) catch e { return io.report(1, "deskboard: {e}") }
  var app = App(Board.new(), WallClock { zone: local, now: current_minute() })
  ending = run_on_screen(edit app) catch e {
    return io.report(1, "deskboard: can't use the terminal: {e}")
  }

  match ending {
    :quit => 0
    :interrupted => 130  // as a shell reports Ctrl-C
  }
}
