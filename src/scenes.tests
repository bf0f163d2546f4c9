// Helpers for the tests that run whole copies of the program on a simulated machine.
import file_details
import io
import sim
import extra/tui
import server/scenarios {
  HostProcess, becomes_true, main_host, move_clock, read_file, read_file_bytes, start_command, wait,
  write_file,
}
import ./sample { at }
import ./saved
import ./times

pub fn screen(running: HostProcess) -> Text {
  var pane = tui.Pane.new(80, 24, 0)
  _ = pane.push(running.terminal_output().bytes)
  pane.frame(0).text()
}

pub fn output_of(running: HostProcess) -> Text { "{running.terminal_output()}{running.stderr()}" }

// Types the keys, and waits for the screen to show the text.
pub fn press(running: HostProcess, keys: Str, expected: Str) {
  running.type_text(keys)
  expect becomes_true(1s, () => screen(running).contains(expected))
}

// This is on one line, so it isn't how the board would write it.
pub const council_vote = `{"editors": ["Edna"], "reporters": [{"name": "Ann Lee", `
  + `"starts": "2027-03-01T09:00:00Z", "ends": "2027-03-01T17:00:00Z"}], "stories": [`
  + `{"title": "Council vote", "deadline": "2027-03-01T12:00:00Z", "minutes": 60, `
  + `"editor": "Edna", "reporter": "Ann Lee", "notes": "old"}]}`

// This is that file after someone has added a story by hand.
pub const with_hand = council_vote.replace(
  `"stories": [`,
  `"stories": [{"title": "Hand", "deadline": "2027-03-01T15:00:00Z", "minutes": 5, "editor": "Edna"}, `,
)

// Starts the board on whatever is in its folder.
pub fn start_board() -> HostProcess {
  running = start_command("", has_terminal: true)
  press(running, "", "News desk")
  running
}

pub fn start_on(contents: Str) -> HostProcess {
  write_file("desk/board.json", contents)
  start_board()
}

pub table Ending | exit_code: Int {
  quit           | 0
  ctrl_c         | 130
  hangup         | 129
  interrupt      | 130
  quit_signal    | 131
  terminate      | 143
}

// Closes the board, and expects the usual exit code.
pub fn end(running: HostProcess, ending: Ending) {
  match ending {
    :quit => running.type_text("q")
    :ctrl_c => running.type_text("\x03")
    :hangup => running.signal(:hup)
    :interrupt => running.signal(:int)
    :quit_signal => running.signal(:quit)
    :terminate => running.signal(:term)
  }

  expect running.wait_for_exit(1s) == ending.exit_code
}

pub fn restart(running: HostProcess) -> HostProcess {
  end(running, :quit)
  start_board()
}

// Stops the board with no chance to save.
pub fn kill(running: HostProcess) {
  running.signal(:kill)
  _ = running.wait_for_exit(1s)
}

// Types a key that causes a save, and calls `meddle` before this file operation of it. Returns
// false if the save has fewer operations.
pub fn pause_save(running: HostProcess, key: Str, operation: Int, meddle: concurrent fn()) -> Bool {
  (_, meddled) = sim.pause_at_file_operation(
    operation,
    1m,
    () => {
      running.type_text(key)
      wait(5s)
    },
    _ => {
      meddle()
      true
    },
  )

  meddled is not none
}

// Sets the scene's clock to this long after 7 January began.
pub fn set_clock(time: Duration) {
  move_clock(times.moment_of(at(0)) + time - main_host().run_function(() => Clock.now()))
}

// This has odd spacing, so it isn't how the board would write it.
pub fn budget_file() -> Text { saved.encode(sample.budget_desk()).replace(": ", " :  ") }

// Opens `sample.budget_desk` at 10:00.
pub fn open_budget() -> HostProcess {
  set_clock(10h)
  start_on(budget_file())
}

pub fn board_file() -> Text {
  read_file("desk/board.json") else panic("board.json is missing")
}

pub fn saved_editors() -> List<Text> {
  saved.decode(board_file().bytes).desk.editors.by_id.values.map(editor => editor.name)
}

pub fn remove_folder() {
  main_host().run_function(() => io.remove_tree("desk") catch e { panic("{e}") })
}

pub fn allow_new_files(is_allowed: Bool) {
  main_host().run_function(() => {
    file_details.chmod("desk", if is_allowed { 0o755 } else { 0o555 }) catch e { panic("{e}") }
  })
}

pub fn has_folder() -> Bool {
  main_host().run_function(() => io.exists("desk") catch e { panic("{e}") })
}

pub data KeptFile { name: Text, bytes: List<u8> }

// Returns each file in the board's folder but board.json.
pub fn copies() -> List<KeptFile> {
  main_host()
    .run_function(() => io.list_names("desk") catch _ { panic("desk can't be listed") })
    .filter(name => name != "board.json")
    .map(name => KeptFile {
      name,
      bytes: read_file_bytes("desk/{name}") else panic("{name} was just listed"),
    })
}

pub fn numbered_copy(number: Int, bytes: [u8]) -> KeptFile {
  KeptFile { name: "board-copy-{number}.json", bytes }
}

pub fn notice_for(number: Int) -> Text {
  "board.json was changed elsewhere. That version is kept as board-copy-{number}.json"
}

// Edits board.json, and bumps the story while no copy can be made.
pub fn start_with_save_blocked() -> HostProcess {
  running = start_on(council_vote)
  write_file("desk/board.json", with_hand)
  allow_new_files(false)
  press(running, "b", "Not saved")
  expect board_file() == with_hand
  running
}
