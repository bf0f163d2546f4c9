// Starts the board on a folder that's in use, or on a file that was edited by hand.
import server/scenarios { start_command, wait, write_file }
import ./capacity { Minute, Shift }
import ./driver { escape, newsroom, shows }
import ./main
import ./sample { at }
import ./saved
import ./scenes {
  board_file, budget_file, kill, output_of, press, restart, screen, set_clock, start_on,
}
import ./times { moment_of }

test "a second copy is kept out, and a killed one has lost nothing" with scenarios {
  scenarios.run(main.main, autostart: false, () => {
    first = start_command("city", has_terminal: true)
    press(first, "EEdna\r", "Edna")

    second = start_command("city", has_terminal: true)
    expect second.wait_for_exit(1s) == 1
    expect "{second.stderr()}{second.terminal_output()}".contains("already open")

    kill(first)
    press(start_command("city", has_terminal: true), "", "Edna")
  })
}

test "a file that isn't a board is left alone" with scenarios {
  scenarios.run(main.main, autostart: false, () => {
    write_file("desk/board.json", "shopping list")
    running = start_command("", has_terminal: true)
    expect running.wait_for_exit(1s) == 1 and output_of(running).contains("isn't a valid board")
    expect board_file() == "shopping list"
  })
}

test "a board with two stories running for one reporter is left alone" with scenarios {
  scenarios.run(main.main, autostart: false, () => {
    edited = saved.encode(newsroom().state.desk)
      .replace(`"notes"`, `"running_since": "2027-01-07T10:00:00Z", "notes"`)
    write_file("desk/board.json", edited)
    running = start_command("", has_terminal: true)
    expect running.wait_for_exit(1s) == 1 and board_file() == edited
    expect output_of(running).contains("Ann has two stories running")
  })
}

const day = 24 * 60
const today = Shift { start: at(9), end: at(17) }
const yesterday = Shift { start: at(9) - day, end: at(17) - day }
const warning = "Budget's count began outside Ann's shift. Check its hours."

// A story that's saved with 120 minutes, and its reporter.
data Entry { title: Text, due: Minute, since: Minute?, name: Text, shift: Shift }

fn file_of(entries: [Entry]) -> Text {
  reporters = entries.map(entry => """
    \{"name": "{entry.name}", "starts": "{moment_of(entry.shift.start)}",
    "ends": "{moment_of(entry.shift.end)}"\}
    """)

  stories = entries.map(entry => {
    count = entry.since.map(since => ", \"running_since\": \"{moment_of(since)}\"") else ""
    """
      \{"title": "{entry.title}", "deadline": "{moment_of(entry.due)}", "minutes": 120,
      "editor": "Edna", "reporter": "{entry.name}"{count}\}
      """
  })

  """
    \{"editors": ["Edna"], "reporters": [{reporters.join(", ")}], "stories": [{stories.join(", ")}]\}
    """
}

fn budget(since: Minute, shift: Shift) -> Text {
  file_of([Entry { title: "Budget", due: at(13), since, name: "Ann", shift }])
}

test "a count that began outside the shift is pointed out, until it has new hours" with scenarios {
  scenarios.run(main.main, autostart: false, () => {
    set_clock(10h)
    edited = budget(at(15, 30) - day, today)
    first = start_on(edited)
    expect shows(screen(first), "Budget 13:00 *1h Ann") and shows(screen(first), warning)
    wait(2m)
    expect shows(screen(first), warning)
    press(first, "\t", "s change shift")
    expect not shows(screen(first), "outside")

    second = restart(first)
    expect board_file() == edited and shows(screen(second), warning)
    press(second, "h30m\r", "*30m")
    expect not shows(screen(restart(second)), "outside")
  })
}

test "the warning is repeated until a change to the board is saved" with scenarios {
  scenarios.run(main.main, autostart: false, () => {
    set_clock(10h)
    edited = budget_file().replace(`"notes"`, `"running_since": "2027-01-07T08:59:00Z", "notes"`)
    first = start_on(edited)
    expect shows(screen(first), warning)
    press(first, "/budget\rlbo\r", "Bo is leaving.")
    press(first, escape, "╭ Stories")

    second = restart(first)
    expect board_file() == edited and shows(screen(second), warning)
    press(second, "EEli\r", "Eli")

    shown = screen(restart(second))
    expect board_file().contains(`"running_since": "2027-01-07T09:00:00.000Z"`)
    expect shows(shown, "Budget 13:00 *1h Ann") and not shows(shown, "outside")
  })
}

test "a count may begin at the start of a shift, or in one that's over" with scenarios {
  scenarios.run(main.main, autostart: false, () => {
    set_clock(10h)
    (file, hours, warns) = each(
      (budget(at(15, 30) - day, yesterday), "30m", false),
      (budget(at(9), today), "*1h", false),
      (budget(at(8, 59), today), "*1h", true),
    )

    shown = screen(start_on(file))
    expect shows(shown, "Budget 13:00 {hours} Ann") and shows(shown, warning) == warns
  })
}

// When a count began, in minutes from the start of an eight-hour shift.
table Beginning | offset: Int? | is_outside: Bool {
  never         | none         | false
  day_before    | -day         | true
  just_before   | -1           | true
  first_minute  | 0            | false
  last_minute   | 479          | false
  at_the_end    | 480          | true
  day_after     | day          | true
}

type Choice = Int where -1 <= it <= 1
data Drawn { beginning: Beginning, shift_day: Choice, due_hour: Choice }
type Desk = List<Drawn> where it.size <= 4

test "the board names the first count that began outside its shift, and counts the rest" (
  desk: Desk,
) with scenarios {
  var entries = List<Entry>(), outside = List<Entry>()
  for number, drawn in desk {
    start = at(9) + drawn.shift_day * day
    entry = Entry {
      title: "S{9 - number}",  // So the table doesn't break a tie in the file's order.
      due: at(13 + drawn.due_hour),
      since: drawn.beginning.offset.map(offset => start + offset),
      name: "R{number}",
      shift: Shift { start, end: start + 480 },
    }

    entries.push(entry)
    if drawn.beginning.is_outside { outside.push(entry) }
  }

  var expected = List<Text>()
  if outside.min_by(entry => (entry.due, entry.title)) is some(first) {
    more: Text = if outside.size > 1 { " Likewise for {outside.size - 1} more." } else { "" }
    expected.push(
      "{first.title}'s count began outside {first.name}'s shift. Check its hours.{more}"
    )
  }

  scenarios.run(main.main, autostart: false, () => {
    set_clock(10h)
    running = start_on(file_of(entries))
    said = screen(running).lines().filter(line => line.contains("outside"))
    expect said.map(line => "{line.trim()}") == expected
    _ = restart(running)
    expect board_file() == file_of(entries)
  })
}
