// Opens a story's notes in the user's own editor.
import io
import terminal
import user
import ./app { App }

pub fn edit_selected(edit state: App, screen: terminal.Screen) {
  story = state.selected_story() else panic("notes are opened only for a selected story")
  notes = state.desk.stories.at(story).brief.notes
  folder = io.temp_folder()
  edited = screen.release_while(() => user.any_editor(notes, folder, ".md")) catch e {
    state.notice = "Can't open the notes: {e}"
    return
  }

  match edited {
    :saved(text) => state.perform(:set_notes(story, text))
    :no_editor => state.notice = "To open notes, set VISUAL or EDITOR and start the board again."
    :failed(_) => state.notice = "Your editor failed, so the notes are as they were."
    :draft_left(path, _) =>
      state.notice = "Your editor failed. What you wrote is in {path.display()}"
  }
}
