const budget = Brief { title: "Budget", deadline: 720, work: 60 }

test "an editor can be removed once no story names them" {
  var desk = Board.new()
  edna = desk.add_editor(Editor { name: "Edna" })
  eli = desk.add_editor(Editor { name: "Eli" })
  first = desk.add_story(budget, edna)
  second = desk.add_story(budget, edna)
  expect desk.remove_editor(edna) fails EditorInUse { story_count: 2 }

  desk.set_editor(first, eli)
  expect desk.remove_editor(edna) fails EditorInUse { story_count: 1 }

  desk.remove_story(second)
  desk.remove_editor(edna)
  expect not desk.editors.has(edna) and desk.stories.at(first).editor == eli
}

test "two editors or two reporters can't share a name, but an editor and a reporter can" {
  var desk = Board.new()
  shift = Shift { start: 540, end: 1020 }
  _ = desk.add_editor(Editor { name: "Zoë" })
  _ = desk.add_reporter(Reporter { name: "Zoë", shift })
  expect desk.add_editor(Editor { name: "ZOË" }) fails NameTaken {}
  expect desk.add_reporter(Reporter { name: "zoë", shift }) fails NameTaken {}
}
