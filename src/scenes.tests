// These tests run whole copies of the program on a simulated machine.
import io
import extra/tui
import server/scenarios {
  HostProcess, becomes_true, main_host, move_clock, read_file, start_command, wait, write_file,
}
import ./main
import ./sample { at }
import ./times

pub fn screen(running: HostProcess) -> Text {
  var pane = tui.Pane.new(80, 24, 0)
  _ = pane.push(running.terminal_output().bytes)
  pane.frame(0).text()
}

pub fn output_of(running: HostProcess) -> Text { "{running.terminal_output()}{running.stderr()}" }

// Types the keys, and waits for the screen to show the text.
pub fn press(running: HostProcess, keys: Str, expected: Str) {
  running.type_text(keys)
  expect becomes_true(1s, () => screen(running).contains(expected))
}

// This is on one line, so it isn't how the board would write it.
pub const council_vote = `{"editors": ["Edna"], "reporters": [{"name": "Ann Lee", `
  + `"starts": "2027-03-01T09:00:00Z", "ends": "2027-03-01T17:00:00Z"}], "stories": [`
  + `{"title": "Council vote", "deadline": "2027-03-01T12:00:00Z", "minutes": 60, `
  + `"editor": "Edna", "reporter": "Ann Lee", "notes": "old"}]}`

pub fn start_on(contents: Str) -> HostProcess {
  write_file("desk/board.json", contents)
  running = start_command("", has_terminal: true)
  press(running, "", "News desk")
  running
}

// Sets the scene's clock to this long after 7 January began.
pub fn set_clock(time: Duration) {
  move_clock(times.moment_of(at(0)) + time - main_host().run_function(() => Clock.now()))
}

pub fn board_file() -> Text {
  read_file("desk/board.json") else panic("board.json is missing")
}

// Returns the name and contents of each other file in the board's folder.
pub fn copies() -> List<(Text, Text)> {
  main_host()
    .run_function(() => io.list_names("desk") catch _ { panic("desk can't be listed") })
    .filter(name => name != "board.json")
    .map(name => (name, read_file("desk/{name}") else panic("{name} isn't text")))
}

pub fn notice_for(number: Int) -> Text {
  "board.json was changed elsewhere. That version is kept as board-copy-{number}.json"
}

test "a second copy is kept out, and a killed one has lost nothing" with scenarios {
  scenarios.run(main.main, autostart: false, () => {
    first = start_command("city", has_terminal: true)
    press(first, "EEdna\r", "Edna")

    second = start_command("city", has_terminal: true)
    expect second.wait_for_exit(1s) == 1
    expect "{second.stderr()}{second.terminal_output()}".contains("already open")

    first.signal(:kill)
    _ = first.wait_for_exit(1s)
    press(start_command("city", has_terminal: true), "", "Edna")
  })
}

test "whatever fails during a save, the board is the old one or the new one" with scenarios {
  scenarios.run(main.main, autostart: false, () => {
    first = start_command("", has_terminal: true)
    press(first, "EEdna\r", "Edna")
    first.type_text("q")
    expect first.wait_for_exit(1s) == 0

    code = simulate(() => {
      second = start_command("", has_terminal: true)
      wait(1s)
      second.type_text("EEli\rq")
      ended = second.wait_for_exit(1m)
      second.signal(:kill)
      ended
    })

    third = start_command("", has_terminal: true)
    press(third, "", "Edna")
    expect code != 0 or screen(third).contains("Eli")
  })
}

// The scene's clock starts just after 09:00, so Ann has exactly the hour that the story needs.
test "the board keeps time while it's open, and judges a reassignment by it" with scenarios {
  scenarios.run(main.main, autostart: false, () => {
    running = start_command("", has_terminal: true)
    press(running, "EEdna\rRAnn\r9-17\rnFire\r10:00\r1\r\r", "open")
    press(running, "a", "1h free")

    // No key is pressed here, so it takes the board's own timer to notice.
    wait(1m)
    press(running, "", "1 Mar 09:01")
    press(running, "", "1 flagged")
    press(running, "\r", "Refused: Ann would be 1m short.")
  })
}
