// Someone changes board.json while the board is open.
import io
import server/scenarios { HostProcess, main_host, read_file, start_command, write_file }
import ./main
import ./scenes { council_vote, press, screen, start_on }

const with_hand = council_vote.replace(
  `"stories": [`,
  `"stories": [{"title": "Hand", "deadline": "2027-03-01T15:00:00Z", "minutes": 5, "editor": "Edna"}, `,
)

fn board_file() -> Text {
  read_file("desk/board.json") else panic("board.json is missing")
}

// Returns the name and contents of each other file in the board's folder.
fn copies() -> List<(Text, Text)> {
  main_host()
    .run_function(() => io.list_names("desk") catch _ { panic("desk can't be listed") })
    .filter(name => name != "board.json")
    .map(name => (name, read_file("desk/{name}") else panic("{name} isn't text")))
}

// Bumps the story, and expects one more copy, which holds `edited` and is named on the screen.
fn bump_over(running: HostProcess, edited: Str, due: Str) {
  before = copies()
  write_file("desk/board.json", edited)
  press(running, "b", due)
  expect board_file().contains("T{due}") and not board_file().contains("Hand")

  added = copies().filter(file => not before.has(file))
  expect added.map(file => file.1) == [edited] and copies().size == before.size + 1
  expect screen(running).contains("board.json was changed elsewhere")
  expect screen(running).contains(added[0].0)
}

test "each hand edit is kept under a new name, which is shown until the next key" with scenarios {
  scenarios.run(main.main, autostart: false, () => {
    first = start_on(council_vote)
    bump_over(first, with_hand, "12:15")
    press(first, "b", "12:30")
    expect not screen(first).contains("elsewhere") and copies().size == 1

    bump_over(first, `{ half`, "12:45")
    first.type_text("q")
    expect first.wait_for_exit(1s) == 0 and not first.terminal_output().contains("deskboard:")

    second = start_command("", has_terminal: true)
    press(second, "", "12:45")
    bump_over(second, "other text", "13:00")
    expect copies().size == 3
  })
}
