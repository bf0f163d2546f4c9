// What a key, a picker or a form can ask for.
import idmap { Id }
import ./board { Editor, Reporter, Story }

pub type Action =
  | go_to(Id<Story>)
  | assign(Id<Story>, Id<Reporter>)
  | unassign(Id<Story>)
  | set_editor(Id<Story>, Id<Editor>)
  // Moves a deadline by this many minutes.
  | bump(Id<Story>, Int)
  | remove_story(Id<Story>)
  | remove_editor(Id<Editor>)
