import file_details
import system { FakeDisk }
import ./sample

with Fs, Disk, FileInfo, FileControl = FakeDisk.new()

// Returns what the files beside board.json hold, apart from any hidden ones that a failure left.
fn other_files() -> List<List<u8>> {
  io.list_names("desk")
    .filter(name => name != "board.json" and not name.starts_with("."))
    .map(name => io.read("desk/{name}"))
}

// A save can fail after it has replaced the file, as when the folder can't be synced.
test "a change that's undone after its save failed is undone in the file too" {
  run_as_written()
  io.make_folders("desk")
  (opened, _) = open("desk")
  var kept = opened, copies = List<Text>(), cut = sample.desk()
  kept.save(sample.desk(), edit copies)

  cut.remove_story(sample.story(cut, "Harbor fire"))
  Fs.failing_changes = [each(0..12)]
  kept.save(cut, edit copies) catch _ {}
  Fs.failing_changes = []

  kept.save(sample.desk(), edit copies)
  expect open("desk").1.desk.stories.size() == 4
  expect copies.is_empty() and other_files().is_empty()
}

// This isn't UTF-8, so it has to be kept as bytes.
const edited: [u8] = [0xff, 'h', 'a', 'n', 'd']

fn edited_while_open() -> Store {
  io.make_folders("desk")
  (opened, _) = open("desk")
  io.save("desk/board.json", edited)
  opened
}

test "whichever call fails, an edit is never lost, and the next try leaves one copy" {
  run_as_written()
  var kept = edited_while_open(), copies = List<Text>()
  Fs.failing_calls = [each(0..80)]
  kept.save(sample.desk(), edit copies) catch _ {}
  Fs.failing_calls = []
  expect io.read("desk/board.json") == edited or copies.size == 1

  kept.save(sample.desk(), edit copies)
  expect other_files() == [edited] and copies == ["board-copy-1.json"]
  expect open("desk").1.desk.stories.size() == 4
}

test "an edit survives a power cut at any point in the save" {
  run_as_written()
  var kept = edited_while_open(), copies = List<Text>()
  Disk.power_loss_after = each(0..20)
  kept.save(sample.desk(), edit copies) catch _ {}
  Disk.restart(each(0..10))
  expect io.read("desk/board.json") == edited or other_files() == [edited]
}

test "a save that keeps failing makes one copy, and another only if that one goes" {
  run_as_written()
  var kept = edited_while_open(), copies = List<Text>()
  Fs.free_bytes = 100
  for _ in 0..3 {
    expect kept.save(sample.desk(), edit copies) fails io.Error { reason: :full, .. }
  }

  expect other_files() == [edited] and copies.size == 1

  if each(false, true) { io.remove("desk/{copies[0]}") }
  copies.clear()
  Fs.free_bytes = 1 << 20
  kept.save(sample.desk(), edit copies)
  expect other_files() == [edited] and copies == ["board-copy-1.json"]
}

test "a copy takes no name that's in use, and is as private as board.json" {
  run_as_written()
  var kept = edited_while_open(), copies = List<Text>()
  file_details.chmod("desk/board.json", 0o600)
  io.make_folders("desk/board-copy-1.json")
  file_details.make_symlink("nowhere", "desk/board-copy-2.json")
  kept.save(sample.desk(), edit copies)
  expect copies == ["board-copy-3.json"] and io.read("desk/board-copy-3.json") == edited
  expect file_details.metadata("desk/board-copy-3.json", follow: false)?.mode == 0o600
}

test "a save fails at once if a pipe has taken the file's place" {
  run_as_written()
  var kept = edited_while_open(), copies = List<Text>()
  io.remove("desk/board.json")
  file_details.make_pipe("desk/board.json", 0o600)
  expect kept.save(sample.desk(), edit copies) fails io.Error { reason: :not_file, .. }
}
