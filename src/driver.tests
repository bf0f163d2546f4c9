// Types into the view with no terminal.
import zone { Zone }
import extra/term_ui as ui
import ./app { App }
import ./board { Board }
import ./capacity { Minute }
import ./sample
import ./times { WallClock }
import ./view

pub const down = "\x1b[B"
pub const escape = "\x1b"

pub type Driver { pub state: App, pub session: ui.Session, pub now: Minute }

// Opens the board at 10:00.
pub fn Driver.new(take desk: Board) -> Driver {
  now = sample.at(10)
  state = App(desk, WallClock { zone: Zone.new_utc(), now })
  Driver { state, session: ui.Session.new((80, 24)), now }
}

// Returns the text on the screen once these keys have been typed.
pub fn Driver.press(edit self, keys: Str) -> Text {
  @session.send_keys(keys)
  now = @now
  frame =
    @session.render((edit provider) => with ui.View = edit provider { view.show(edit @state, now) })
  frame.text()
}

pub fn Driver.press_at(edit self, hour: Int, minute: Int, keys: Str = "") -> Text {
  @now = sample.at(hour, minute)
  @press(keys)
}

// Returns whether a line of the screen has these words together, however they're spaced.
pub fn shows(screen: Str, words: Str) -> Bool {
  screen.lines().any(line => line.words().list().join(" ").contains(words))
}
