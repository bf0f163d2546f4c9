// A small desk that several modules' tests begin with.
import idmap { Id }
import ./board { Board, Brief, Editor, Name, Reassignment, Reporter, Story }
import ./capacity { Minute, Shift, Work }

// Returns a time on Thursday 7 January 2027, in UTC.
pub fn at(hour: Int, minute: Int = 0) -> Minute { 20_825 * 24 * 60 + hour * 60 + minute }

// Everyone starts at 9:00. Ann stays until 17:00, Bo until 13:00 and Cy until 12:00.
pub fn desk() -> Board {
  var made = Board.new()
  edna = made.add_editor(Editor { name: "Edna" })
  _ = made.add_editor(Editor { name: "Eli" })
  staff: List<(Name, Int)> = [("Ann", 17), ("Bo", 13), ("Cy", 12)]
  for (name, end) in staff {
    _ = made.add_reporter(Reporter { name, shift: Shift { start: at(9), end: at(end) } })
  }

  stories: List<(Name, Minute, Work, Text)> = [
    ("Harbor fire", at(11), 60, "ann"),
    ("Council budget", at(13), 90, "ann"),
    ("Mayor profile", at(17), 240, "ann"),
    ("School strike", at(12), 60, "bo"),
  ]

  for (title, deadline, work, key) in stories {
    id = made.add_story(Brief { title, deadline, work }, edna)
    made.reassign(Reassignment { takers: Map.of_pairs([(id, reporter(made, key))]) }, at(9))
  }

  made
}

// Ann and Bo work from 9:00 to 17:00, and Ann has Budget, which takes 2h and is due at 13:00.
pub fn budget_desk() -> Board {
  var made = Board.new()
  edna = made.add_editor(Editor { name: "Edna" })
  shift = Shift { start: at(9), end: at(17) }
  ann = made.add_reporter(Reporter { name: "Ann", shift })
  _ = made.add_reporter(Reporter { name: "Bo", shift })
  budget = made.add_story(Brief { title: "Budget", deadline: at(13), work: 120 }, edna)
  made.reassign(Reassignment { takers: Map.of_pairs([(budget, ann)]) }, at(9))
  made
}

pub fn reporter(among: Board, key: Text) -> Id<Reporter> {
  among.reporters.find(key) else panic("there's no reporter {key}")
}

pub fn story(among: Board, title: Str) -> Id<Story> {
  among.stories.ids().first_where(id => among.stories.at(id).brief.title == title)
    else panic("there's no story {title}")
}
