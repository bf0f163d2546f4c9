// These tests run the real main on a fake terminal. Time is simulated, so waiting takes no time.
import sockets { FakeSignals }
import system { FakeDisk, FakeEnv, FakeLog, FakeStdin, FakeStdout }
import tasks
import unix { FakeTerminal }

with Env = FakeEnv.new(),
  Fs, Disk, FileInfo, FileControl = FakeDisk.new(),
  Log = FakeLog.new(),
  Signals = FakeSignals.new(),
  Stdin = FakeStdin { input: [], stays_open: true },
  Stdout, Console = FakeStdout.new(),
  Terminal = FakeTerminal.new()

test "q quits, and the terminal is put back" {
  // If the q were lost, the program would rightly keep running.
  run_as_written()
  Stdin.after(2s, "q")
  expect main() == 0 and Terminal.mode is :normal
  expect Stdout.out.contains("News desk")
}

test "Ctrl-C isn't a success" {
  run_as_written()
  Stdin.after(1s, "\x03")
  expect main() == 130
}

test "the terminal is put back after SIGTERM" {
  run_as_written()  // If the signal were lost, the program would rightly keep running.
  Signals.after(1s, :term)
  _ = main()
  expect Terminal.mode is :normal and Signals.exit_signal == :term
}

test "it says so if there's no terminal" {
  Terminal.attached = false
  expect main() == 1 and Log.lines.any(line => line.contains("can't use the terminal"))
}

fn saved_editors() -> List<Text> {
  (_, loaded) = store.open("desk")
  loaded.desk.editors.by_id.values.map(editor => editor.name)
}

test "the board is there again after quitting, after Ctrl-C and after a signal" {
  run_as_written()
  Stdin.after(1s, "EEdna\rq")
  expect main() == 0
  Stdin.after(1s, "EEli\r\x03")
  expect main() == 130
  Stdin.after(1s, "EEve\r")
  Signals.after(2s, :hup)
  _ = main()
  expect saved_editors() == ["Edna", "Eli", "Eve"]
}

test "a save that failed is shown, and tried again" {
  run_as_written()
  io.make_folders("desk")
  Fs.free_bytes = 0
  Stdin.after(1s, "EEdna\r")
  Stdin.after(10s, "q")
  _ = tasks.all(
    () => { expect main() == 0 },
    () => {
      _ = tasks.sleep(2s)
      expect Stdout.out.contains("Not saved")
      Fs.free_bytes = 1 << 20
      _ = tasks.sleep(3s)
      expect saved_editors() == ["Edna"]
    },
  )
}

test "a board that can't be saved is printed at the end" {
  run_as_written()
  io.make_folders("desk")
  Fs.free_bytes = 0
  Stdin.after(1s, "EEdna\rq")
  expect main() == 1 and Stdout.out.contains(`"Edna"`)
}

test "a file that isn't a board is left alone" {
  run_as_written()
  io.make_folders("desk")
  io.save("desk/board.json", "shopping list")
  expect main() == 1 and Log.lines.any(line => line.contains("isn't a valid board"))
  expect io.read_text("desk/board.json") == "shopping list"
}

test "a board whose file is removed while it's open is saved again when it closes" {
  run_as_written()
  Stdin.after(1s, "EEdna\r")
  Stdin.after(3s, "q")
  _ = tasks.all(
    () => { expect main() == 0 },
    () => {
      _ = tasks.sleep(2s)
      io.remove("desk/board.json")
    },
  )

  expect saved_editors() == ["Edna"]
}
