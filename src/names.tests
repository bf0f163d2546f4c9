// Types and pastes names into the forms, and compares what's accepted with a plain version of the
// rule.
import ./board { Board }
import ./driver { Driver, escape, shows }
import ./sample
import ./saved

const taken = "Refused: someone already has that name."

fn desk_with_ann_lee() -> Driver {
  var desk = Driver(sample.desk())
  expect shows(desk.press("RAnn Lee\r9-17\r"), "Ann Lee 09:00-17:00")
  desk
}

test "a name that differs only in its spaces is taken" {
  var desk = desk_with_ann_lee()
  name = each("Ann\u{a0}Lee", "ann  lee", "Ann Lee\u{200b}", "Ann \u{200b} Lee")
  expect shows(desk.press("R{name}\r9-17\r"), taken)
  _ = desk.press(escape)
  expect shows(desk.press("RAnnLee\r9-17\r"), "AnnLee 09:00-17:00")
  expect shows(desk.press("EEd\u{2060}na\r"), taken)
}

test "a zero-width space alone is a blank name or title" {
  var desk = Driver(sample.desk())
  (keys, refusal) = each(
    ("R", "Name should be"),
    ("E", "Name should be"),
    ("n", "Title should be"),
    ("t\x15", "Title should be"),
  )
  expect shows(desk.press("{keys}\u{200b}\r"), refusal)
}

// `seen` is how a piece counts. U+200D is invisible too, but the rule doesn't name it.
table Piece        | text: Str  | seen: Str {
  small            | "a"        | "a"
  capital          | "A"        | "a"
  joiner           | "\u{200d}" | "j"
  space            | " "        | " "
  no_break         | "\u{a0}"   | " "
  narrow           | "\u{202f}" | " "
  ideographic      | "\u{3000}" | " "
  zero_width_space | "\u{200b}" | ""
  word_joiner      | "\u{2060}" | ""
  byte_order_mark  | "\u{feff}" | ""
}

type Spelling = List<Piece> where it.size <= 5
type Spellings = List<Spelling> where it.size <= 10

fn seen(spelling: [Piece]) -> Text {
  spelling.map(piece => piece.seen).join("").words().list().join(" ")
}

fn typed(spelling: [Piece]) -> Text { spelling.map(piece => piece.text).join("") }

test "someone is added just when their name looks neither blank nor taken" (spellings: Spellings) {
  (key, shift) = each(("R", "9-17\r"), ("E", ""))
  var desk = Driver(Board.new()), added = List<Text>()
  for spelling in spellings {
    screen = desk.press("{key}\x1b[200~{typed(spelling)}\x1b[201~\r")
    if seen(spelling).is_empty() {
      expect shows(screen, "Name should be")
    } else {
      is_new = not added.has(seen(spelling))
      expect shows(desk.press(shift), "someone already has that name") == not is_new
      if is_new { added.push(seen(spelling)) }
    }

    _ = desk.press(escape)
    expect desk.state.desk.reporters.by_id.size() + desk.state.desk.editors.by_id.size()
      == added.size
  }
}

test "a saved board with names that look alike or blank opens, and is saved as it was" {
  people: List<Text> = ["Ann Lee", "Ann\u{a0}Lee", "\u{200b}"]
  shift = `"starts": "2027-01-07T09:00:00Z", "ends": "2027-01-07T17:00:00Z"`
  due = `"deadline": "2027-01-07T12:00:00Z", "minutes": 60`
  editors = people.map(name => "\"{name}\"").join(", ")
  reporters = people.map(name => "\{\"name\": \"{name}\", {shift}\}").join(", ")
  stories = people
    .map(
      name => "\{\"title\": \"{name}\", {due}, \"editor\": \"{name}\", \"reporter\": \"{name}\"\}"
    )
    .join(", ")

  file = "\{\"editors\": [{editors}], \"reporters\": [{reporters}], \"stories\": [{stories}]\}"
  var desk = Driver(saved.decode(file.bytes).desk)
  expect shows(desk.press("b"), "12:15")
  expect shows(desk.press("RANN LEE\r9-17\r"), "someone already has that name")

  again = saved.decode(saved.encode(desk.state.desk).bytes).desk
  expect again.reporters.by_id.values.map(reporter => reporter.name) == people
  expect again.editors.by_id.values.map(editor => editor.name) == people
  expect again.stories.values.map(story => story.brief.title) == people
  for story in again.stories.values {
    expect again.editors.at(story.editor).name == story.brief.title
    expect story.reporter.map(id => again.reporters.at(id).name) == story.brief.title
  }
}
