// Types into the view with no terminal.
import zone { Zone }
import extra/term_ui as ui
import ./app { App }
import ./board { Board }
import ./capacity { Minute }
import ./sample
import ./times { WallClock }
import ./view

pub const down = "\x1b[B"
pub const escape = "\x1b"

pub type Driver { pub state: App, pub session: ui.Session, pub now: Minute }

// Opens the board at 10:00.
pub fn Driver.new(take desk: Board) -> Driver {
  now = sample.at(10)
  state = App(desk, WallClock { zone: Zone.new_utc(), now })
  Driver { state, session: ui.Session.new((80, 24)), now }
}

// Returns the text on the screen once these keys have been typed.
pub fn Driver.press(edit self, keys: Str) -> Text {
  @session.send_keys(keys)
  now = @now
  frame =
    @session.render((edit provider) => with ui.View = edit provider { view.show(edit @state, now) })
  frame.text()
}

pub fn Driver.press_at(edit self, hour: Int, minute: Int, keys: Str = "") -> Text {
  @now = sample.at(hour, minute)
  @press(keys)
}

// Ann and Bo work from 9:00 to 17:00. Ann has Budget (2h, due at 12:00), which is selected, and
// Profile (3h, due at 16:00).
pub fn newsroom() -> Driver {
  var desk = Driver(Board.new())
  _ = desk.press("EEdna\rRAnn\r9-17\rRBo\r9-17\r")
  _ = desk.press("nProfile\r16:00\r3\r\raann\rnBudget\r12:00\r2\r\raann\r")
  desk
}

// Returns whether a line of the screen has these words together, however they're spaced.
pub fn shows(screen: Str, words: Str) -> Bool {
  screen.lines().any(line => line.words().list().join(" ").contains(words))
}
