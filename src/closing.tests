// Closes the board after something has happened to its file.
import io
import server/scenarios { HostProcess, main_host, set_disk_fault, start_command, wait, write_file }
import ./main
import ./sample
import ./saved
import ./scenes { board_file, copies, notice_for, output_of, press, screen, set_clock, start_on }

// This has odd spacing, so it isn't how the board would write it.
fn budget_file() -> Text { saved.encode(sample.budget_desk()).replace(": ", " :  ") }

fn open_budget() -> HostProcess {
  set_clock(10h)
  start_on(budget_file())
}

fn add_fire(running: HostProcess) {
  press(running, "nFire\r14:00\r1\r\r", "open")
  wait(1s)
}

fn remove_folder() {
  main_host().run_function(() => io.remove_tree("desk") catch e { panic("{e}") })
}

fn next_start() -> Text {
  running = start_command("", has_terminal: true)
  press(running, "", "News desk")
  screen(running)
}

// A closed terminal sends SIGHUP. test/closing.py closes a real one.
test "a hangup saves a board whose file was emptied, or whose folder was removed" with scenarios {
  scenarios.run(main.main, autostart: false, () => {
    running = open_budget()
    add_fire(running)
    is_emptied = each(true, false)
    if is_emptied { write_file("desk/board.json", "") } else { remove_folder() }
    running.signal(:hup)
    expect running.wait_for_exit(1s) == 129

    shown = next_start()
    expect shown.contains("Budget") and shown.contains("Fire")
    expect copies() == if is_emptied { [("board-copy-1.json", "")] } else { [] }
  })
}

test "closing saves over an older or a damaged file, and names its copy" with scenarios {
  scenarios.run(main.main, autostart: false, () => {
    running = open_budget()
    add_fire(running)
    other = if each(true, false) { budget_file() } else { `{"editors": [` }
    write_file("desk/board.json", other)
    is_quit = each(true, false)
    if is_quit { running.type_text("q") } else { running.signal(:term) }
    expect running.wait_for_exit(1s) == if is_quit { 0 } else { 143 }
    expect output_of(running).contains("deskboard: {notice_for(1)}")
    expect not output_of(running).contains(`"stories"`)

    shown = next_start()
    expect shown.contains("Budget") and shown.contains("Fire")
    expect copies() == [("board-copy-1.json", other)]
  })
}

test "closing leaves an untouched file alone, and prints a board that it can't save"
    with scenarios {
  scenarios.run(main.main, autostart: false, () => {
    first = open_budget()
    first.type_text("q")
    expect first.wait_for_exit(1s) == 0 and board_file() == budget_file() and copies().is_empty()

    second = start_command("", has_terminal: true)
    press(second, "", "Budget")
    write_file("desk/board.json", "")
    set_disk_fault(:error)
    second.type_text("q")
    expect second.wait_for_exit(1s) == 1 and output_of(second).contains(`"title": "Budget"`)
    expect board_file() == ""
  })
}
