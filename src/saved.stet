// The board as JSON. People go by name there, so that the file can be read and edited by hand.
import idmap { Id }
import json { Json }
import unicode
import ./board { Board, Brief, Editor, Name, Reporter, Story }
import ./capacity { Minute, Shift, Work }
import ./times { minute_of, moment_of }

data SavedBoard { editors: List<Name>, reporters: List<SavedReporter>, stories: List<SavedStory> }
data SavedReporter { name: Name, starts: Moment, ends: Moment }

data SavedStory {
  title: Name,
  deadline: Moment,
  minutes: Work,
  editor: Name,
  reporter: Name? = none,
  notes: Text = "",
  // When a running story had `minutes` left.
  running_since: Moment? = none,
  // This is optional so that it's left out unless it's true.
  ran_out: Bool? = none,
}

SavedBoard is Json { is_saved = true }

pub data Damaged { reason: Text }

pub data Loaded {
  desk: Board,
  // The stories whose saved count began outside their reporter's shift. The board never saves one
  // so, and can't tell how long it ran.
  counts_outside_shift: Set<Id<Story>> = Set(),
}

pub fn encode(desk: Board) -> Text {
  editors = desk.editors.by_id.values.map(editor => editor.name)
  reporters = desk.reporters.by_id.values.map(reporter => SavedReporter {
    name: reporter.name,
    starts: moment_of(reporter.shift.start),
    ends: moment_of(reporter.shift.end),
  })

  stories = desk.stories.values.map(story => SavedStory {
    title: story.brief.title,
    deadline: moment_of(story.brief.deadline),
    minutes: story.brief.work,
    editor: desk.editors.at(story.editor).name,
    reporter: story.reporter.map(id => desk.reporters.at(id).name),
    notes: story.brief.notes,
    running_since: story.count.map(count => moment_of(count.start)),
    ran_out: if story.brief.ran_out { true } else { none },
  })

  json.pretty(json.encode(SavedBoard { editors, reporters, stories })) + "\n"
}

// The board is built by its own methods, so a file can't give it a story that names a stranger.
pub fn decode(bytes: [u8]) -> Loaded {
  saved = json.decode_saved<SavedBoard>(bytes) catch e { fail Damaged { reason: "{e}" } }
  var desk = Board.new()
  for name in saved.editors {
    _ = desk.add_saved_editor(Editor { name }) catch _ {
      fail Damaged { reason: "two editors are called {name}" }
    }
  }

  for reporter in saved.reporters { add_reporter(edit desk, reporter) }
  var reporters_with_count = Set<Id<Reporter>>(), counts_outside_shift = Set<Id<Story>>()
  for story in saved.stories {
    id = add_story(edit desk, story)
    moment = story.running_since else continue
    since = read_minute(moment)
    reporter = reporter_for_count(desk, id, reporters_with_count)
    reporters_with_count.add(reporter)

    shift = desk.reporters.at(reporter).shift
    if not shift.includes(since) { counts_outside_shift.add(id) }
    restore_count(edit desk, id, shift, since)
  }

  Loaded { desk, counts_outside_shift }
}

fn add_reporter(edit desk: Board, saved: SavedReporter) {
  (start, end) = (read_minute(saved.starts), read_minute(saved.ends))
  if end <= start {
    fail Damaged { reason: "{saved.name}'s shift doesn't end after it starts" }
  }

  _ = desk.add_saved_reporter(Reporter { name: saved.name, shift: Shift { start, end } }) catch _ {
    fail Damaged { reason: "two reporters are called {saved.name}" }
  }
}

fn add_story(edit desk: Board, saved: SavedStory) -> Id<Story> {
  editor = desk.editors.find(unicode.name_key(saved.editor))
    else fail Damaged { reason: "{saved.title} names {saved.editor}, who isn't an editor" }

  brief = Brief {
    title: saved.title,
    deadline: read_minute(saved.deadline),
    work: saved.minutes,
    notes: saved.notes,
    // Someone who edits the minutes by hand has given it new hours.
    ran_out: saved.ran_out == true and saved.minutes == 1,
  }

  story = desk.add_story(brief, editor)
  name = saved.reporter else return story
  reporter = desk.reporters.find(unicode.name_key(name))
    else fail Damaged { reason: "{saved.title} names {name}, who isn't a reporter" }

  desk.restore_reporter(story, reporter)
  story
}

// Returns the reporter of a story that's saved with a count. It has to have one, and they can't
// have a count on another story.
fn reporter_for_count(
  desk: Board,
  id: Id<Story>,
  reporters_with_count: Set<Id<Reporter>>,
) -> Id<Reporter> {
  story = desk.stories.at(id)
  reporter = story.reporter
    else fail Damaged { reason: "{story.brief.title} is running, but has no reporter" }

  if reporters_with_count.has(reporter) {
    fail Damaged { reason: "{desk.reporters.at(reporter).name} has two stories running" }
  }

  reporter
}

// A file that was edited by hand may give a time outside the shift, where no minutes count.
fn restore_count(edit desk: Board, story: Id<Story>, shift: Shift, since: Minute) {
  start = max(since, shift.start)
  if shift.includes(start) { desk.start(story, start) }
}

fn read_minute(moment: Moment) -> Minute {
  minute_of(moment) else fail Damaged { reason: "the time {moment} is out of range" }
}
