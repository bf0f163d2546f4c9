// Keeps the board in a folder.
import io
import ./board { Board }
import ./saved

pub type Store {
  folder: Path,
  // The board as it was last loaded or saved. A save that fails may still have replaced the file,
  // so this is none after one.
  contents: Text?,
}

// Keeps out other runs, which would overwrite this one's changes, until the result is dropped.
pub fn lock(folder: Path) -> io.Lock {
  io.make_folders(folder)
  io.lock("{folder}/", 0s)
}

pub fn open(folder: Path) -> (Store, Board) {
  desk = load(folder)
  (Store { folder, contents: saved.encode(desk) }, desk)
}

fn load(folder: Path) -> Board {
  bytes = io.read("{folder}/board.json") catch io.Error { reason: :missing, .. } {
    return Board.new()
  }

  saved.decode(bytes)
}

// Writes nothing if the board hasn't changed.
pub fn Store.save(edit self, desk: Board) {
  contents = saved.encode(desk)
  if contents == @contents { return }

  @contents = none
  io.save("{@folder}/board.json", contents)
  @contents = contents
}

// Saves for the last time. The file may have been removed or damaged since it was written, so this
// fails unless the next run will find a board. A damaged file may be someone's edit, and is left.
pub fn Store.close(edit self, desk: Board) {
  if not io.exists("{@folder}/board.json") { @contents = none }
  @save(desk)
  _ = load(@folder)
}
