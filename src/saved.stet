// The board as JSON. People go by name there, so that the file can be read and edited by hand.
import idmap { Id }
import json { Json }
import unicode
import ./board { Board, Brief, Editor, Name, Reporter, Story }
import ./capacity { Minute, Shift, Work }
import ./times { minute_of, moment_of }

data SavedBoard { editors: List<Name>, reporters: List<SavedReporter>, stories: List<SavedStory> }
data SavedReporter { name: Name, starts: Moment, ends: Moment }

data SavedStory {
  title: Name,
  deadline: Moment,
  minutes: Work,
  editor: Name,
  reporter: Name? = none,
  notes: Text = "",
  // When a running story had `minutes` left.
  running_since: Moment? = none,
  // This is optional so that it's left out unless it's true.
  ran_out: Bool? = none,
}

SavedBoard is Json { is_saved = true }

pub data Damaged { reason: Text }

pub data Loaded {
  desk: Board,
  // The stories whose saved count began outside their reporter's shift. The board never saves one
  // so, and can't tell how long it ran.
  doubtful: Set<Id<Story>> = Set(),
}

pub fn encode(desk: Board) -> Text {
  editors = desk.editors.by_id.values.map(editor => editor.name)
  reporters = desk.reporters.by_id.values.map(reporter => SavedReporter {
    name: reporter.name,
    starts: moment_of(reporter.shift.start),
    ends: moment_of(reporter.shift.end),
  })

  stories = desk.stories.values.map(story => SavedStory {
    title: story.brief.title,
    deadline: moment_of(story.brief.deadline),
    minutes: story.brief.work,
    editor: desk.editors.at(story.editor).name,
    reporter: story.reporter.map(id => desk.reporters.at(id).name),
    notes: story.brief.notes,
    running_since: story.count.map(count => moment_of(count.start)),
    ran_out: if story.brief.ran_out { true } else { none },
  })

  json.pretty(json.encode(SavedBoard { editors, reporters, stories })) + "\n"
}

// The board is built by its own methods, so a file can't give it a story that names a stranger.
pub fn decode(bytes: [u8]) -> Loaded {
  saved = json.decode_saved<SavedBoard>(bytes) catch e { fail Damaged { reason: "{e}" } }
  var desk = Board.new()
  for name in saved.editors {
    _ = desk.add_saved_editor(Editor { name }) catch _ {
      fail Damaged { reason: "two editors are called {name}" }
    }
  }

  for reporter in saved.reporters { add_reporter(edit desk, reporter) }
  var at_work = Set<Id<Reporter>>(), doubtful = Set<Id<Story>>()
  for story in saved.stories {
    id = add_story(edit desk, story)
    if story.running_since is some(since) {
      began_in_shift = resume(edit desk, id, read_minute(since), edit at_work)
      if not began_in_shift { doubtful.add(id) }
    }
  }

  Loaded { desk, doubtful }
}

fn add_reporter(edit desk: Board, saved: SavedReporter) {
  (start, end) = (read_minute(saved.starts), read_minute(saved.ends))
  if end <= start {
    fail Damaged { reason: "{saved.name}'s shift doesn't end after it starts" }
  }

  _ = desk.add_saved_reporter(Reporter { name: saved.name, shift: Shift { start, end } }) catch _ {
    fail Damaged { reason: "two reporters are called {saved.name}" }
  }
}

fn add_story(edit desk: Board, saved: SavedStory) -> Id<Story> {
  editor = desk.editors.find(unicode.name_key(saved.editor))
    else fail Damaged { reason: "{saved.title} names {saved.editor}, who isn't an editor" }

  brief = Brief {
    title: saved.title,
    deadline: read_minute(saved.deadline),
    work: saved.minutes,
    notes: saved.notes,
    // Someone who edits the minutes by hand has given it new hours.
    ran_out: saved.ran_out == true and saved.minutes == 1,
  }

  story = desk.add_story(brief, editor)
  name = saved.reporter else return story
  reporter = desk.reporters.find(unicode.name_key(name))
    else fail Damaged { reason: "{saved.title} names {name}, who isn't a reporter" }

  desk.restore_reporter(story, reporter)
  story
}

// Returns whether the count began within the reporter's shift.
fn resume(edit desk: Board, id: Id<Story>, since: Minute, edit at_work: Set<Id<Reporter>>) -> Bool {
  story = desk.stories.at(id)
  holder = story.reporter
    else fail Damaged { reason: "{story.brief.title} is running, but has no reporter" }

  reporter = desk.reporters.at(holder)
  if at_work.has(holder) {
    fail Damaged { reason: "{reporter.name} has two stories running" }
  }

  at_work.add(holder)

  // A file that was edited by hand may give a time outside the shift, where no minutes count.
  start = max(since, reporter.shift.start)
  if reporter.shift.includes(start) { desk.start(id, start) }
  reporter.shift.includes(since)
}

fn read_minute(moment: Moment) -> Minute {
  minute_of(moment) else fail Damaged { reason: "the time {moment} is out of range" }
}
