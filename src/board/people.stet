// Adds editors and reporters, and removes editors. A reporter leaves by a reassignment.
part of board

pub fn Board.add_editor(edit self, take editor: Editor) -> Id<Editor> {
  claim if (old self).has_editor_like(old editor.name) { fails }
  claim if succeeds {
    not (old @editors).has(result) and changes_only_editor(old self, self, result, old editor)
  } else {
    identical(self, old self)
  }

  wanted = appearance(editor.name)
  if @editors.by_id.values.any(other => appearance(other.name) == wanted) { fail NameTaken {} }
  @editors.add(unicode.name_key(editor.name), editor) else fail NameTaken {}
}

// For loading a saved board, which may have names that look alike.
pub fn Board.add_saved_editor(edit self, take editor: Editor) -> Id<Editor> {
  claim if succeeds {
    not (old @editors).has(result) and changes_only_editor(old self, self, result, old editor)
  } else {
    identical(self, old self)
  }

  @editors.add(unicode.name_key(editor.name), editor) else fail NameTaken {}
}

pub fn Board.remove_editor(edit self, editor: Id<Editor>) {
  claim succeeds == every id: Id<Story> { (old @stories).get(id)?.editor != editor }
  claim if succeeds {
    changes_only_editor(old self, self, editor, none)
  } else {
    identical(self, old self)
  }

  edited = @stories_edited_by(editor)
  if not edited.is_empty() { fail EditorInUse { story_count: edited.size } }
  _ = @editors.remove(editor)
}

pub fn Board.add_reporter(edit self, take reporter: Reporter) -> Id<Reporter> {
  claim if (old self).has_reporter_like(old reporter.name) { fails }
  claim if succeeds {
    not (old @reporters).has(result) and changes_only_reporter(old self, self, result, old reporter)
  } else {
    identical(self, old self)
  }

  wanted = appearance(reporter.name)
  if @reporters.by_id.values.any(other => appearance(other.name) == wanted) { fail NameTaken {} }
  @reporters.add(unicode.name_key(reporter.name), reporter) else fail NameTaken {}
}

// For loading a saved board, which may have names that look alike.
pub fn Board.add_saved_reporter(edit self, take reporter: Reporter) -> Id<Reporter> {
  claim if succeeds {
    not (old @reporters).has(result) and changes_only_reporter(old self, self, result, old reporter)
  } else {
    identical(self, old self)
  }

  @reporters.add(unicode.name_key(reporter.name), reporter) else fail NameTaken {}
}
