// These tests run the whole program, and play the user's editor.
import tasks
import server/scenarios { HostProcess, main_host, move_clock, read_file, wait, write_file }
import ./main
import ./saved
import ./scenes { council_vote, output_of, press, screen, start_on }

const unchanged = "Notes unchanged. If your editor is still open, set it to wait (code --wait)."
const lost = "Some letters in the notes were lost. Set your editor to save as UTF-8."

fn editor(_name: Str) -> u8 {
  _ = tasks.sleep(1s)
  0
}

fn with_editor(scene: fn()) {
  scenarios.run(
    main.main,
    autostart: false,
    settings: ["EDITOR=editor"],
    other_programs: editor,
    scene,
  )
}

fn open_and_save(running: HostProcess, bytes: [u8]?) {
  running.type_text("o")
  wait(500ms)
  [draft] = main_host().edit_disk(disk => disk.files.keys().filter(name => name.ends_with(".md")))
    else panic("there isn't just one draft")
  if bytes is some(written) { write_file(draft, written) }
}

// Returns the screen once the editor has ended.
fn edit_notes(running: HostProcess, bytes: [u8]?) -> Text {
  open_and_save(running, bytes)
  wait(2s)
  screen(running)
}

fn saved_notes() -> Text {
  file = read_file("desk/board.json") else panic("board.json is missing")
  saved.decode(file.bytes).desk.stories.values[0].brief.notes
}

test "notes that come back the same are pointed out until the next key" with scenarios {
  with_editor(() => {
    running = start_on(council_vote)
    expect edit_notes(running, none).contains(unchanged) and saved_notes() == "old"
    wait(1m)
    expect screen(running).contains(unchanged)
    press(running, "b", "12:15")
    expect not screen(running).contains(unchanged)
    expect not edit_notes(running, "new".bytes).contains(unchanged) and saved_notes() == "new"
  })
}

const in_latin_1 = concat(["Ask Jos", [0xe9], " Mu", [0xf1], "oz"])

test "notes that aren't UTF-8 are kept with a warning, which isn't repeated" with scenarios {
  with_editor(() => {
    running = start_on(council_vote)
    expect edit_notes(running, in_latin_1).contains(lost) and saved_notes() == "Ask Jos� Mu�oz"

    added = "{saved_notes()}\ncafé"
    expect not edit_notes(running, added.bytes).contains(lost) and saved_notes() == added
  })
}

table Piece      | bytes: [u8] {
  letter         | "a"
  line_end       | "\n"
  accent         | "é"
  latin_1_accent | [0xe9]
  half_a_letter  | [0xc3]
  loss_mark      | "�"
}

fn bytes_of(pieces: [Piece]) -> List<u8> { pieces.flat_map(piece => copy piece.bytes) }
fn losses(notes: Str) -> Int { notes.char_list().count(c => c == '\u{fffd}') }

type Draft = List<Piece> where it.size <= 3
type Edits = List<Draft?> where 1 <= it.size <= 6

test "the story gets what the editor saved, and the board says if that may not be all" (
  edits: Edits,
) with scenarios {
  with_editor(() => {
    running = start_on(council_vote)
    for draft in edits {
      before = saved_notes()
      bytes = draft.map(pieces => bytes_of(pieces))
      shown = edit_notes(running, bytes)
      after = saved_notes()
      expect after == if bytes is some(written) { written.utf8_lossy() } else { before }
      expect shown.contains(unchanged) == (after == before)
      expect shown.contains(lost) == (losses(after) > losses(before))
    }
  })
}

test "lost letters are reported too if the board is stopped while the notes are open"
    with scenarios {
  with_editor(() => {
    running = start_on(council_vote)
    bytes = bytes_of([:letter, each(Piece.all)])
    open_and_save(running, bytes)
    running.signal(:term)
    expect running.wait_for_exit(10s) is not none and saved_notes() == bytes.utf8_lossy()
    expect output_of(running).contains("deskboard: {lost}") == (losses(saved_notes()) > 0)
  })
}

test "a story counts down while its notes are open" with scenarios {
  with_editor(() => {
    running = start_on(council_vote)
    press(running, "w", "*1h")
    open_and_save(running, "new".bytes)
    move_clock(20m)
    wait(2s)
    expect screen(running).contains("*40m") and saved_notes() == "new"
  })
}
