// Keeps the board in a folder.
import file_changes { Snapshot }
import io
import sha256 { sha256 }
import ./board { Board }
import ./saved { Loaded }

type Digest = [u8; 32]

pub type Store {
  folder: Path,
  // The board as it was last loaded or saved. A save that fails may still have replaced the file,
  // so this is none after one.
  last_saved: Text?,
  // What board.json can hold without having been changed elsewhere: the bytes that were last read
  // or written, and those of each save that has failed since.
  own: List<Digest>,
  // The name of a copy that was made for a save that hasn't succeeded yet.
  pending_copy: Text? = none,
}

// Keeps out other runs, which would overwrite this one's changes, until the result is dropped.
pub fn lock(folder: Path) -> io.Lock {
  io.make_folders(folder)
  io.lock("{folder}/", 0s)
}

pub fn open(folder: Path) -> (Store, Loaded) {
  (loaded, own) = load(folder)
  (Store { folder, last_saved: saved.encode(loaded.desk), own }, loaded)
}

// Returns the board, and the digest of its file if it has one.
fn load(folder: Path) -> (Loaded, List<Digest>) {
  bytes = io.read("{folder}/board.json") catch io.Error { reason: :missing, .. } {
    return (Loaded { desk: Board.new() }, [])
  }

  (saved.decode(bytes), [sha256(bytes)])
}

// Doesn't touch the disk if the board hasn't changed. A file that was changed elsewhere is copied
// first, and the copy's name is added to `copies`, even if the save then fails.
pub fn Store.save(edit self, desk: Board, edit copies: List<Text>) {
  contents = saved.encode(desk)
  if contents != @last_saved { @bring_file_up_to_date(contents, edit copies) }
}

// Saves for the last time. Even a board that hasn't changed is written if its file has been removed
// or changed elsewhere, since its work may be nowhere else.
pub fn Store.close(edit self, desk: Board, edit copies: List<Text>) {
  if not io.exists(@folder) { io.make_folders(@folder) }
  @bring_file_up_to_date(saved.encode(desk), edit copies)
}

// Writes the file, unless it's the board's own and the board hasn't changed.
fn Store.bring_file_up_to_date(edit self, take contents: Text, edit copies: List<Text>) {
  has_changed = @last_saved != contents
  @last_saved = none  // Any step below may fail.

  file: Path = "{@folder}/board.json"
  found = look_at(file)
  is_own = found.bytes is some(bytes) and @own.has(sha256(bytes))
  if not is_own and found.bytes is some(other) { @keep(other, edit copies) }

  if has_changed or not is_own {
    digest = sha256(contents)
    @own.push_unique(digest)
    found.replace_if_unchanged(file, contents)
    @own = [digest]
  }

  @last_saved = contents

  // If an earlier try made the copy, a key may have dismissed its name. It's named again because
  // the other version has only now been replaced.
  if @pending_copy.take() is some(name) { copies.push_unique(name) }
}

fn look_at(file: Path) -> Snapshot {
  // A pipe or a device might never finish being read.
  if io.stat(file) is some(stat) and stat.kind is not :file { fail io.error(file, :not_file) }
  file_changes.snapshot(file)
}

// Copies a version that was changed elsewhere. The copy is named at once, since the save may never
// succeed.
fn Store.keep(edit self, bytes: [u8], edit copies: List<Text>) {
  if @has_copy_of(bytes) { return }

  name = write_copy(@folder, bytes)
  copies.push_unique(name)
  @pending_copy = name
}

// Without this, a save that keeps failing would make another copy at each try.
fn Store.has_copy_of(self, bytes: [u8]) -> Bool {
  name = @pending_copy else return false
  file_changes.snapshot("{@folder}/{name}").bytes is some(kept) and kept == bytes
}

// Writes the bytes to a new file, which is as private as board.json, and returns its name.
fn write_copy(folder: Path, bytes: [u8]) -> Text {
  var number = 0
  loop {
    number += 1
    name = "board-copy-{number}.json"
    io.stage(
      "{folder}/board.json",
      bytes,
      at: "{folder}/{name}",
    ) catch io.Error { reason: :exists, .. } {
      continue
    }

    return name
  }
}
