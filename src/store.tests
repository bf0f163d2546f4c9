import system { FakeDisk }
import ./sample

with Fs, Disk, FileInfo, FileControl = FakeDisk.new()

// A save can fail after it has replaced the file, as when the folder can't be synced.
test "a change that's undone after its save failed is undone in the file too" {
  run_as_written()
  io.make_folders("desk")
  (opened, _) = open("desk")
  var kept = opened, cut = sample.desk()
  kept.save(sample.desk())

  cut.remove_story(sample.story(cut, "Harbor fire"))
  Fs.failing_changes = [each(0..8)]
  kept.save(cut) catch _ {}
  Fs.failing_changes = []

  kept.save(sample.desk())
  expect load("desk").stories.size() == 4
}
