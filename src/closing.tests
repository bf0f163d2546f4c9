// Closes the board, whatever has happened to its file.
import unix
import server/scenarios {
  HostProcess, read_file_bytes, remove_file, set_disk_fault, start_command, wait, write_file,
}
import ./driver { shows }
import ./main
import ./scenes {
  Ending, KeptFile, allow_new_files, board_file, budget_file, copies, end, has_folder, notice_for,
  numbered_copy, open_budget, output_of, pause_save, press, remove_folder, restart, saved_editors,
  screen, start_board, start_with_save_blocked, with_hand,
}

fn add_fire(running: HostProcess) {
  press(running, "nFire\r14:00\r1\r\r", "open")
  wait(1s)
}

test "the board is there again after quitting, after Ctrl-C and after a signal" with scenarios {
  scenarios.run(main.main, autostart: false, () => {
    first = start_board()
    first.type_text("EEdna\rq")
    expect first.wait_for_exit(1s) == 0

    second = start_board()
    second.type_text("EEli\r\x03")
    expect second.wait_for_exit(1s) == 130

    third = start_board()
    press(third, "EEve\r", "Eve")
    end(third, :hangup)
    expect saved_editors() == ["Edna", "Eli", "Eve"]
  })
}

test "a board that can't be saved is printed at the end" with scenarios {
  scenarios.run(main.main, autostart: false, () => {
    running = start_board()
    set_disk_fault(:full)
    running.type_text("EEdna\rq")
    expect running.wait_for_exit(1s) == 1 and running.terminal_output().contains(`"Edna"`)
  })
}

test "a board whose file is removed while it's open is saved again when it closes" with scenarios {
  scenarios.run(main.main, autostart: false, () => {
    running = start_board()
    press(running, "EEdna\r", "Edna")
    wait(1s)
    remove_file("desk/board.json")
    end(running, :quit)
    expect saved_editors() == ["Edna"]
  })
}

// A closed terminal sends SIGHUP. test/closing.py closes a real one.
test "a hangup saves a board whose file was emptied, or whose folder was removed" with scenarios {
  scenarios.run(main.main, autostart: false, () => {
    running = open_budget()
    add_fire(running)
    is_emptied = each(true, false)
    if is_emptied { write_file("desk/board.json", "") } else { remove_folder() }
    end(running, :hangup)

    shown = screen(start_board())
    expect shown.contains("Budget") and shown.contains("Fire")
    expect copies() == if is_emptied { [numbered_copy(1, "")] } else { [] }
  })
}

test "only closing makes a removed folder again" with scenarios {
  scenarios.run(main.main, autostart: false, () => {
    running = open_budget()
    remove_folder()
    press(running, "b", "Not saved")
    wait(3s)
    expect not has_folder()

    expect shows(screen(restart(running)), "Budget 13:15") and copies().is_empty()
  })
}

test "closing saves over an older or a damaged file, and names its copy" with scenarios {
  scenarios.run(main.main, autostart: false, () => {
    running = open_budget()
    add_fire(running)
    other = if each(true, false) { budget_file() } else { `{"editors": [` }
    write_file("desk/board.json", other)
    end(running, each(Ending.quit, :terminate))
    expect output_of(running).contains("deskboard: {notice_for(1)}")
    expect not output_of(running).contains(`"stories"`)

    shown = screen(start_board())
    expect shown.contains("Budget") and shown.contains("Fire")
    expect copies() == [numbered_copy(1, other)]
  })
}

test "closing leaves an untouched file alone, and prints a board that it can't save"
    with scenarios {
  scenarios.run(main.main, autostart: false, () => {
    end(open_budget(), :quit)
    expect board_file() == budget_file() and copies().is_empty()

    second = start_board()
    press(second, "", "Budget")
    write_file("desk/board.json", "")
    set_disk_fault(:error)
    second.type_text("q")
    expect second.wait_for_exit(1s) == 1 and output_of(second).contains(`"title": "Budget"`)
    expect board_file() == ""
  })
}

test "closing names the copy that it makes, and prints the board if it can't make one"
    with scenarios {
  scenarios.run(main.main, autostart: false, () => {
    running = start_with_save_blocked()
    can_copy = each(true, false)
    allow_new_files(can_copy)
    running.type_text("q")
    if can_copy {
      expect running.wait_for_exit(1s) == 0 and board_file().contains("T12:15")
      expect output_of(running).contains("deskboard: {notice_for(1)}")
      expect copies() == [numbered_copy(1, with_hand)]
    } else {
      expect running.wait_for_exit(1s) == 1 and output_of(running).contains("T12:15")
      expect board_file() == with_hand and copies().is_empty()
    }
  })
}

type Event =
  | add_story
  | file_removed
  | folder_removed
  | cut_short(u8)
  | overwritten(List<u8>)
  // One of the files that the board has read or written is put back.
  | restored(u8)

type Events = List<Event> where it.size <= 4

fn file_bytes() -> List<u8>? { read_file_bytes("desk/board.json") }

test "however it closes, the next start has its work, and any other version is kept" (
  events: Events,
  ending: Ending,
) with scenarios {
  scenarios.run(main.main, autostart: false, () => {
    running = open_budget()
    var titles: List<Text> = ["Budget"], own: List<List<u8>> = [copy budget_file().bytes]
    for event in events {
      before = file_bytes()
      match event {
        :add_story => {
          titles.push("Story{titles.size}")
          running.type_text("n{titles[titles.size - 1]}\r14:00\r1\r\r")
        }
        :file_removed => if before is not none { remove_file("desk/board.json") }
        :folder_removed => remove_folder()
        :cut_short(size) => if before is some(bytes) {
          write_file("desk/board.json", bytes.first_items(size))
        }
        :overwritten(bytes) => write_file("desk/board.json", bytes)
        :restored(version) => write_file("desk/board.json", own[version % own.size])
      }

      meddled = if event is :add_story { before } else { file_bytes() }
      wait(3s)  // This is long enough for a save to be tried again.
      if file_bytes() != meddled and file_bytes() is some(written) { own.push(written) }
    }

    found = file_bytes()
    earlier: List<KeptFile> = if has_folder() { copies() } else { [] }
    end(running, ending)
    expect not output_of(running).contains(`"stories"`)

    var kept = copy earlier
    if found == own.last() {
      expect file_bytes() == found
    } else if found is some(bytes) {
      kept.push(numbered_copy(earlier.size + 1, bytes))
      expect output_of(running).contains("deskboard: {notice_for(kept.size)}")
    }

    expect copies() == kept
    shown = screen(start_board())
    expect titles.all(title => shown.contains(title))
  })
}

test "a signal at any point in the save that follows q waits for it" with scenarios {
  scenarios.run(main.main, autostart: false, () => {
    running = open_budget()
    write_file("desk/board.json", "")
    (signal, code) = each((unix.SignalKind.hup, 129), (:term, 143))
    operation = each(1..=60)
    is_in_save = pause_save(running, "q", operation, () => running.signal(signal))
    if operation == 60 { expect not is_in_save }  // So no operation was left out.
    expect running.wait_for_exit(1s) == if is_in_save { code } else { 0 }
    expect board_file().contains("Budget") and copies() == [numbered_copy(1, "")]
    expect output_of(running).contains("deskboard: {notice_for(1)}")
  })
}

// The lock goes with the folder, so nothing keeps a second board out of a new one.
test "two boards that close at once in a remade folder each leave their work" with scenarios {
  scenarios.run(main.main, autostart: false, () => {
    first = open_budget()
    remove_folder()

    // This doesn't wait for the first screen, since a shorter run is tried in more orders.
    second = start_command("", has_terminal: true)
    press(second, "EEli\r", "Eli")
    wait(1s)

    simulate(only: [], () => {
      first.type_text("q")
      second.type_text("q")
      for running in [first, second] { expect running.wait_for_exit(1m) == 0 }
    })

    files = copies().map(file => file.bytes.utf8_lossy()) + [board_file()]
    expect files.any(file => file.contains("Budget")) and files.any(file => file.contains("Eli"))
  })
}
