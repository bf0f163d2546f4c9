// Opens a story's notes in the user's own editor.
import idmap { Id }
import io
import system
import tasks
import terminal
import user
import ./app { App }
import ./board { Story }

// A hangup or a shutdown may end the editor just before it reaches the board.
const signal_lag = 500ms

const unchanged_notice =
  "Notes unchanged. If your editor is still open, set it to wait (code --wait)."

const loss_notice = "Some letters in the notes were lost. Set your editor to save as UTF-8."

// This stands in for bytes that aren't UTF-8.
const lost_letter = "\u{fffd}"

// If the board is told to stop meanwhile, the story gets what was last saved in the editor. This
// then returns the draft's file, which has to stay until the board has been saved.
pub fn edit_selected(edit state: App, screen: terminal.Screen) -> Path? {
  story = state.selected_story() else panic("notes are opened only for a selected story")
  notes = state.desk.stories.at(story).brief.notes
  folder = io.temp_folder()
  edited = screen.release_while(() => user.any_editor(notes, folder, ".md")) catch e {
    state.notice = "Can't open the notes: {e}"
    return none
  }

  match edited {
    :saved(text) => {
      // An editor that doesn't wait looks just like someone who only read the notes.
      if text == notes { state.notice = unchanged_notice }
      set_notes(edit state, story, text)
    }
    :no_editor => state.notice = "To open notes, set VISUAL or EDITOR and start the board again."
    :failed(_) => state.notice = "Your editor failed, so the notes are as they were."
    :draft_left(path, _) => {
      if is_stopping() { return rescue(edit state, story, path) }
      state.notice = "Your editor failed. What you wrote is in {path.display()}"
    }
  }

  none
}

fn set_notes(edit state: App, story: Id<Story>, text: Str) {
  if text.count(lost_letter) > state.desk.stories.at(story).brief.notes.count(lost_letter) {
    // A board that has been told to stop won't draw another screen.
    if tasks.is_canceled() {
      Log.line("deskboard: {system.unquoted_line(loss_notice)}")
    } else {
      state.notice = loss_notice
    }
  }

  state.perform(:set_notes(story, text))
}

fn is_stopping() -> Bool { tasks.sleep(signal_lag) is not :woke }

fn rescue(edit state: App, story: Id<Story>, draft: Path) -> Path? {
  bytes = as_cleanup(() => io.read(draft)) catch e {
    Log.line("deskboard: your notes weren't saved, since their draft can't be read: {e}")
    return none
  }

  set_notes(edit state, story, bytes.utf8_lossy())
  draft
}
