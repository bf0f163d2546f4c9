import ./driver { Driver, down, escape, shows }
import ./sample
import ./saved

fn Driver.open_picker(self) -> Picker {
  some(:picker(open)) = @state.dialog else panic("no picker is open")
  open
}

fn Driver.listed(self) -> List<Text> {
  open = @open_picker()
  open.matches().map(position => open.choice(position).name)
}

fn desk_with_namesakes() -> Driver {
  var desk = Driver(sample.budget_desk())
  for name in ["Jose", "José", "Kim Lee", "Lee Kim", "Li", "Li Li"] {
    _ = desk.press("R{name}\r9-17\r")
  }

  desk
}

test "a story goes to the reporter whose whole name is typed" {
  var desk = desk_with_namesakes()
  (typed, taker) =
    each(("José", "José"), ("jose", "Jose"), ("LEE  KIM", "Lee Kim"), ("Li Li", "Li Li"))
  expect shows(desk.press("a{typed}\r"), "Budget 13:00 2h {taker} Edna")
}

test "a whole name is listed before the other matches" {
  var desk = desk_with_namesakes()
  _ = desk.press("lJosé")
  expect desk.listed() == ["José", "Jose"]
  _ = desk.press("\x15jos")
  expect desk.listed() == ["Jose", "José"]
}

test "a whole title finds its story, and a whole name its editor" {
  var desk = Driver(sample.budget_desk())
  _ = desk.press("EKim Lee\rELee Kim\rnCourt fire\r14:00\r1\r\rnFire court\r15:00\r1\r\r/budget\r")
  shown = desk.press("/fire court\reLee Kim\r")
  expect shows(shown, "Fire court 15:00 1h - Lee Kim")
    and shows(shown, "Court fire 14:00 1h - Edna")
}

table Piece        | text: Str {
  li               | "Li "
  capitals         | "LI "
  accent           | "Lí "
  combining_accent | "Li\u{301} "
  lee              | "Lee "
  no_break         | "\u{a0}"
  zero_width       | "\u{200b}"
}

type Spelling = List<Piece> where it.size <= 3
type Spellings = List<Spelling> where it.size <= 6

fn spelled(spelling: [Piece]) -> Text { spelling.map(piece => piece.text).join("") }

fn pasted(text: Str) -> Text { "\x1b[200~{text}\x1b[201~" }

// A plain version of how names are compared, for those that are made of these pieces.
fn seen(name: Str) -> Text {
  plain = name.replace("\u{200b}", "").replace("\u{a0}", " ").replace("i\u{301}", "í")
  plain.lower_ascii().words().list().join(" ")
}

table Opening      | keys: Str {
  taker            | "a"
  leaver           | "l"
  story            | "/"
  editor           | "e"
  new_story_editor | "nNew\r14:00\r1\r"
  put_back_editor  | "z"
}

test "every picker lists whole names first, in their own order, and then the other matches" (
  names: Spellings,
  other: Spelling,
  opening: Opening,
) {
  set_time_limit(120s)
  var desk = Driver(sample.budget_desk())
  _ = desk.press("EZed\rnCut\r12:00\r1\rzed\rxy\t\t{down}x\t")  // So z has to ask for an editor.
  for name in names.filter(name => seen(spelled(name)) != "").map(name => pasted(spelled(name))) {
    for keys in ["R{name}\r9-17\r", "E{name}\r", "n{name}\r14:00\r1\r\r"] {
      _ = desk.press(keys)
      _ = desk.press(escape)  // The name may have been taken.
    }
  }

  _ = desk.press(opening.keys)
  (offered, positions) = (desk.listed(), desk.open_picker().matches())
  for typed in (names + [other]).map(name => spelled(name)) {
    _ = desk.press("\x15{down}{pasted(typed)}")
    whole = positions.filter(at => seen(offered[at]) == seen(typed))
    rest =
      fuzzy.query(typed).best_match_indexes(offered, offered.size).filter(at => not whole.has(at))
    expect desk.open_picker().matches() == whole + rest
    expect typed == "" or desk.open_picker().row == 0
  }
}

test "a blank name in a saved board isn't listed first when only spaces are typed" {
  var desk =
    Driver(saved.decode(saved.encode(sample.budget_desk()).replace("Bo", "\u{200b}").bytes).desk)
  _ = desk.press("l{each("", " ", "   ")}")
  expect desk.listed() == ["Ann", "\u{200b}"]
}
