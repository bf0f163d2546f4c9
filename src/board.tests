const budget = Brief { title: "Budget", deadline: 720, work: 60 }

test "an editor can be removed once no story names them" {
  var desk = Board.new()
  edna = desk.add_editor(Editor { name: "Edna" })
  eli = desk.add_editor(Editor { name: "Eli" })
  first = desk.add_story(budget, edna)
  second = desk.add_story(budget, edna)
  expect desk.remove_editor(edna) fails EditorInUse { story_count: 2 }

  desk.set_editor(first, eli)
  expect desk.remove_editor(edna) fails EditorInUse { story_count: 1 }

  desk.remove_story(second)
  desk.remove_editor(edna)
  expect not desk.editors.has(edna) and desk.stories.at(first).editor == eli
}

test "two editors or two reporters can't share a name, but an editor and a reporter can" {
  var desk = Board.new()
  shift = Shift { start: 540, end: 1020 }
  _ = desk.add_editor(Editor { name: "Zoë" })
  _ = desk.add_reporter(Reporter { name: "Zoë", shift })
  expect desk.add_editor(Editor { name: "ZOË" }) fails NameTaken {}
  expect desk.add_reporter(Reporter { name: "zoë", shift }) fails NameTaken {}
}

// Ann and Bo work from 9:00 to 17:00, and the three stories are each an hour's work, due at noon.
fn small_desk() -> (Board, [Id<Reporter>; 2], List<Id<Story>>) {
  var desk = Board.new()
  shift = Shift { start: 540, end: 1020 }
  edna = desk.add_editor(Editor { name: "Edna" })
  ann = desk.add_reporter(Reporter { name: "Ann", shift })
  bo = desk.add_reporter(Reporter { name: "Bo", shift })
  for _ in 0..3 { _ = desk.add_story(budget, edna) }
  (desk, [ann, bo], desk.stories.ids())
}

fn all_to(taker: Id<Reporter>, stories: [Id<Story>]) -> Reassignment {
  Reassignment { takers: Map.of(stories, story => (story, taker)) }
}

test "stories that fit exactly are accepted, and a minute later none of them is" {
  (start, [ann, _], stories) = small_desk()
  var desk = copy start
  expect desk.reassign(all_to(ann, stories), 541) fails Overloaded { shortfall: 1, .. }
  expect desk.stories_reported_by(ann).is_empty()

  desk.reassign(all_to(ann, stories), 540)
  expect desk.stories_reported_by(ann) == stories
}

test "what a reporter already has counts against a new story" {
  (start, [ann, _], stories) = small_desk()
  var desk = copy start
  desk.reassign(all_to(ann, stories[..2]), 600)
  expect desk.reassign(all_to(ann, stories[2..]), 600) fails Overloaded { shortfall: 60, .. }

  desk.unassign(stories[0], 600)
  desk.reassign(all_to(ann, stories[2..]), 600)
}

test "a leaver's stories go to their takers, and the rest are left with no reporter" {
  (start, [ann, bo], stories) = small_desk()
  var desk = copy start
  desk.reassign(all_to(ann, stories), 540)
  expect desk.reassign(Reassignment { ..all_to(bo, stories), leaver: ann }, 600) fails Overloaded {
    ..,
  }

  expect desk.reporters.has(ann)

  desk.reassign(Reassignment { ..all_to(bo, stories[..2]), leaver: ann }, 600)
  expect not desk.reporters.has(ann)
  expect desk.stories.values.map(story => story.reporter) == [some(bo), some(bo), none]
}

test "someone who is behind doesn't hold up a reassignment that gives them nothing" {
  (start, [ann, bo], stories) = small_desk()
  var desk = copy start
  desk.reassign(all_to(ann, stories), 540)
  desk.reassign(all_to(bo, stories[..1]), 650)
}
