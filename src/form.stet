// Forms for adding and changing stories and people.
import idmap { Id }
import unicode
import ./action { Action }
import ./board { Brief, Editor, Name, Reporter, Story }
import ./capacity { Minute, Shift, Work }
import ./names
import ./times { WallClock, show_minutes }

pub table Kind | label: Str | hint: Str {
  title        | "Title"    | "what the story is called"
  person       | "Name"     | "what the desk calls them"
  deadline     | "Deadline" | "15:30, +2h or 2027-01-08 9:00"
  hours        | "Hours"    | "the work left: 2, 1.5, 1:30 or 45m"
  shift        | "Shift"    | "9:00-17:00, or 17:00 to start now"
}

pub data Field { kind: Kind, text: Text = "", placeholder: Text = "" }

pub data Invalid { kind: Kind }

type Purpose =
  | new_story
  | new_reporter
  | new_editor
  | change_story(Id<Story>)
  | change_shift(Id<Reporter>)

pub type Form { pub readonly title: Text, pub fields: List<Field>, purpose: Purpose }

fn blank_form(title: Str, kinds: [Kind], take purpose: Purpose) -> Form {
  Form { title, fields: kinds.map(kind => Field { kind }), purpose }
}

pub fn new_story() -> Form {
  blank_form("New story", [:title, :deadline, :hours], :new_story)
}

pub fn new_reporter() -> Form { blank_form("New reporter", [:person, :shift], :new_reporter) }
pub fn new_editor() -> Form { blank_form("New editor", [:person], :new_editor) }

pub fn change_title(story: Id<Story>, brief: Brief) -> Form {
  change_story(story, brief, Field { kind: :title, text: brief.title })
}

pub fn change_deadline(story: Id<Story>, brief: Brief, clock: WallClock) -> Form {
  change_story(story, brief, Field { kind: :deadline, placeholder: clock.as_typed(brief.deadline) })
}

pub fn change_hours(story: Id<Story>, brief: Brief, left: Work) -> Form {
  change_story(story, brief, Field { kind: :hours, placeholder: show_minutes(left) })
}

fn change_story(story: Id<Story>, brief: Brief, take field: Field) -> Form {
  Form { title: brief.title, fields: [field], purpose: :change_story(story) }
}

pub fn change_shift(id: Id<Reporter>, reporter: Reporter, clock: WallClock) -> Form {
  field = Field { kind: :shift, placeholder: clock.show_shift(reporter.shift) }
  Form { title: reporter.name, fields: [field], purpose: :change_shift(id) }
}

// Says how a time or an amount is being understood, so that a slip shows before it's entered.
pub fn Field.reading(self, clock: WallClock) -> Text? {
  typed = unicode.trim(@text)
  match @kind {
    :title | :person => none
    :deadline => clock.format("%a %-d %b %Y %H:%M", try clock.parse_deadline(typed))
    :hours => show_minutes(try times.parse_work(typed))
    :shift => {
      shift = try clock.parse_shift(typed)
      "{clock.format("%a %H:%M", shift.start)} to {clock.format("%a %H:%M", shift.end)}"
    }
  }
}

// Fails with the first field that can't be read.
pub fn Form.submit(self, clock: WallClock) -> Action {
  match @purpose {
    :new_story => :draft_story(Brief {
      title: @fields[0].name(),
      deadline: @fields[1].deadline(clock),
      work: @fields[2].work(),
    })
    :new_reporter =>
      :add_reporter(Reporter { name: @fields[0].name(), shift: @fields[1].shift(clock) })
    :new_editor => :add_editor(Editor { name: @fields[0].name() })
    :change_story(story) => @fields[0].change_to(story, clock)
    :change_shift(reporter) => :set_shift(reporter, @fields[0].shift(clock))
  }
}

fn Field.change_to(self, story: Id<Story>, clock: WallClock) -> Action {
  match @kind {
    :title => :set_title(story, @name())
    :deadline => :set_deadline(story, @deadline(clock))
    :hours => :set_work(story, @work())
    :person | :shift => panic("a story has no {@kind}")
  }
}

fn Field.name(self) -> Name {
  if names.appearance(@text).is_empty() { fail Invalid { kind: @kind } }
  Name.of(unicode.trim(@text)) else fail Invalid { kind: @kind }
}

fn Field.work(self) -> Work {
  times.parse_work(unicode.trim(@text)) else fail Invalid { kind: @kind }
}

fn Field.deadline(self, clock: WallClock) -> Minute {
  clock.parse_deadline(unicode.trim(@text)) else fail Invalid { kind: @kind }
}

fn Field.shift(self, clock: WallClock) -> Shift {
  clock.parse_shift(unicode.trim(@text)) else fail Invalid { kind: @kind }
}
