// Saves while the board is open, when the disk fails or someone else changes board.json.
import server/scenarios {
  HostProcess, read_file, remove_file, set_disk_fault, start_command, wait, write_file,
}
import ./main
import ./scenes {
  Ending, KeptFile, allow_new_files, board_file, copies, council_vote, end, notice_for,
  numbered_copy, output_of, pause_save, press, saved_editors, screen, start_board, start_on,
  start_with_save_blocked, with_hand,
}

test "a save that failed is shown, and tried again" with scenarios {
  scenarios.run(main.main, autostart: false, () => {
    running = start_board()
    set_disk_fault(:full)
    press(running, "EEdna\r", "Not saved")
    set_disk_fault(:ok)
    wait(3s)
    expect saved_editors() == ["Edna"]
    end(running, :quit)
  })
}

test "whatever fails during a save, the board is the old one or the new one" with scenarios {
  scenarios.run(main.main, autostart: false, () => {
    first = start_board()
    press(first, "EEdna\r", "Edna")
    end(first, :quit)

    code = simulate(() => {
      second = start_command("", has_terminal: true)
      wait(1s)
      second.type_text("EEli\rq")
      ended = second.wait_for_exit(1m)
      second.signal(:kill)
      ended
    })

    third = start_board()
    press(third, "", "Edna")
    expect code != 0 or screen(third).contains("Eli")
  })
}

// Bumps the story, and expects one more copy, which holds `edited` and is named on the screen.
fn bump_over(running: HostProcess, edited: Str, due: Str) {
  before = copies()
  write_file("desk/board.json", edited)
  press(running, "b", due)
  expect board_file().contains("T{due}") and not board_file().contains("Hand")

  added = copies().filter(file => not before.has(file))
  expect added.map(file => file.bytes) == [copy edited.bytes] and copies().size == before.size + 1
  expect screen(running).contains("board.json was changed elsewhere")
  expect screen(running).contains(added[0].name)
}

test "each hand edit is kept under a new name, which is shown until the next key" with scenarios {
  scenarios.run(main.main, autostart: false, () => {
    first = start_on(council_vote)
    bump_over(first, with_hand, "12:15")
    press(first, "b", "12:30")
    expect not screen(first).contains("elsewhere") and copies().size == 1

    bump_over(first, `{ half`, "12:45")
    end(first, :quit)
    expect not output_of(first).contains("deskboard:")

    second = start_board()
    press(second, "", "12:45")
    bump_over(second, "other text", "13:00")
    expect copies().size == 3
  })
}

test "keys that were typed ahead don't hide the name of a copy" with scenarios {
  scenarios.run(main.main, autostart: false, () => {
    running = start_on(council_vote)
    write_file("desk/board.json", with_hand)
    press(running, "bb", "12:30")
    expect screen(running).contains(notice_for(1))

    write_file("desk/board.json", with_hand)
    running.type_text("bq")
    expect running.wait_for_exit(1s) == 0
    expect output_of(running).contains("deskboard: {notice_for(2)}")
    expect not output_of(running).contains("deskboard: {notice_for(1)}")
  })
}

test "the board's own reading and writing cause no copy" with scenarios {
  scenarios.run(main.main, autostart: false, () => {
    running = start_on(council_vote.replace(`, "notes": "old"`, ""))
    press(running, "b", "12:15")
    expect not screen(running).contains("elsewhere")

    remove_file("desk/board.json")
    press(running, "b", "12:30")
    expect board_file().contains("T12:30")

    set_disk_fault(each(:full, :error))
    press(running, "b", "Not saved")
    set_disk_fault(:ok)
    wait(3s)
    expect board_file().contains("T12:45") and not screen(running).contains("Not saved")
    expect copies().is_empty() and not running.terminal_output().contains("elsewhere")
  })
}

test "a hand edit is left alone until it can be copied" with scenarios {
  scenarios.run(main.main, autostart: false, () => {
    running = start_with_save_blocked()
    allow_new_files(true)
    wait(3s)
    expect screen(running).contains(notice_for(1)) and not screen(running).contains("Not saved")
    expect copies() == [numbered_copy(1, with_hand)] and board_file().contains("T12:15")
  })
}

test "an edit during a save is missed only in the instant before the rename" with scenarios {
  scenarios.run(main.main, autostart: false, () => {
    running = start_on(council_vote)
    var missed = List<Int>(), operation = 1
    while pause_save(
      running,
      "b",
      operation,
      () => write_file("desk/board.json", "edit {operation}"),
    ) {
      edited = "edit {operation}"
      if board_file() != edited and not copies().any(file => file.bytes == edited.bytes) {
        missed.push(operation)
      }

      press(running, "b", "News desk")
      wait(1s)
      operation += 1
    }

    // The library makes five calls between its last look at the file and the end of the rename.
    expect missed.size == 5 and missed[4] == missed[0] + 4
  })
}

test "a signal at any point in a save leaves the bump, and one copy that it names" with scenarios {
  scenarios.run(main.main, autostart: false, () => {
    running = start_on(council_vote)
    write_file("desk/board.json", with_hand)
    operation = each(1..=60)
    is_in_save = pause_save(running, "b", operation, () => running.signal(:term))
    if operation == 60 { expect not is_in_save }  // So no operation was left out.
    if not is_in_save { running.signal(:term) }

    expect running.wait_for_exit(10s) is not none and board_file().contains("T12:15")
    expect copies() == [numbered_copy(1, with_hand)]
    expect output_of(running).contains("deskboard: {notice_for(1)}")
  })
}

table Version | text: Str {
  first       | council_vote
  valid       | with_hand
  broken      | `{ half`
  empty       | ""
}

type Meddling = edit_by_hand(Version) | remove | leave_alone
type Key = bump | bump_back | no_key
data Step { meddling: Meddling, is_read_only: Bool, key: Key }
type Steps = List<Step> where 1 <= it.size <= 8

// What the desk knows of the folder.
data Watch { own: Text, file: Text?, copies: List<KeptFile> = [] }

// A file is copied just when the board replaces it and it wasn't the board's own. The copy's name
// is then in `said`, and earlier copies stay as they are.
fn Watch.check(edit self, said: Str) {
  (file, found) = (read_file("desk/board.json"), copies())
  var lost = List<List<u8>>()
  if file != @file {
    if @file is some(replaced) and replaced != @own { lost.push(replaced.bytes) }
    @own = board_file()
  }

  added = found.filter(each => not @copies.has(each))
  expect added.map(each => each.bytes) == lost and found.size == @copies.size + lost.size
  expect added.all(each => said.contains(each.name))
  (@file, @copies) = (file, found)
}

test "the board keeps and names just the files that it replaces and that weren't its own" (
  steps: Steps,
  ending: Ending,
) with scenarios {
  scenarios.run(main.main, autostart: false, () => {
    running = start_on(council_vote)
    var watch = Watch { own: council_vote, file: council_vote }
    for step in steps {
      allow_new_files(true)
      match step.meddling {
        :edit_by_hand(version) => write_file("desk/board.json", version.text)
        :remove => if watch.file is not none { remove_file("desk/board.json") }
        :leave_alone => {}
      }

      watch.file = read_file("desk/board.json")
      allow_new_files(not step.is_read_only)
      if step.key is not :no_key {
        running.type_text(if step.key is :bump { "b" } else { "B" })
      }

      wait(3s)  // This is long enough for a save to be tried again.
      watch.check(screen(running))
      expect step.is_read_only or not screen(running).contains("Not saved")
    }

    allow_new_files(true)
    earlier = output_of(running).size
    end(running, ending)
    watch.check(output_of(running)[earlier..])
  })
}
