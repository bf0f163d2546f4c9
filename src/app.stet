// The state of the interface, and what an editor can do to it. There are no ports here, so the
// caller says what time it is.
import idmap { Id }
import unicode
import ./board { Board, Editor, Reporter, Story }
import ./capacity { Minute }
import ./outlook { Outlook }
import ./times { WallClock }

pub type App {
  pub readonly desk: Board,
  pub readonly clock: WallClock,
  // What the three tables list. `refresh` works these out after each change, and not for each key.
  pub readonly outlook: Outlook,
  pub readonly reporters: List<Id<Reporter>> = [],
  pub readonly editors: List<EditorRow> = [],
  pub story_row: Size = 0,
  pub reporter_row: Size = 0,
  pub editor_row: Size = 0,
}

pub data EditorRow { editor: Id<Editor>, story_count: Size }

pub fn App.new(take desk: Board, take clock: WallClock) -> App {
  var made = App { desk, clock, outlook: Outlook { rows: [], workloads: Map() } }
  made.refresh()
  made
}

pub fn App.set_time(edit self, now: Minute) {
  if now == @clock.now { return }
  @clock.now = now
  @refresh()
}

// The selection stays on its story, even if that moves in the table.
fn App.refresh(edit self) {
  selected = @selected_story()
  @outlook = Outlook(@desk, @clock.now)
  @reporters =
    @outlook.workloads.keys().sorted_by(id => unicode.name_key(@desk.reporters.at(id).name))
  @editors = @desk.editors.by_id.ids()
    .sorted_by(id => unicode.name_key(@desk.editors.at(id).name))
    .map(editor => EditorRow { editor, story_count: @desk.stories_edited_by(editor).size })

  if selected is some(story) { @select(story) }
}

pub fn App.selected_story(self) -> Id<Story>? { @outlook.rows.get(@story_row)?.story }

fn App.select(edit self, story: Id<Story>) {
  if @outlook.rows.find_where(row => row.story == story) is some(at) { @story_row = at }
}
