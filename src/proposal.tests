import ./board { Brief, Editor }
import ./capacity { Shift }
import ./outlook { Status }
import ./sample { at }

fn summary(proposed: Proposal, desk: Board, now: Minute) -> List<(Text, Status)> {
  proposed.outlook(desk, now).rows.map(
    row => (
      if proposed.takers.get(row.story) is some(id) { desk.reporters.at(id).name } else { "" },
      row.status,
    )
  )
}

test "the proposal places what it can, flags the rest, and is accepted" {
  var desk = sample.desk()
  proposed = Proposal(desk, sample.reporter(desk, "ann"), at(10))
  expect summary(proposed, desk, at(10)) == [("Bo", :on_time), ("Cy", :on_time), ("", :no_taker)]
  desk.reassign(proposed.reassignment(), at(10))
}

test "an adjustment that overloads someone shows by how much, and is refused" {
  var desk = sample.desk(), proposed = Proposal(desk, sample.reporter(desk, "ann"), at(10))
  proposed.set_taker(sample.story(desk, "Harbor fire"), sample.reporter(desk, "cy"))
  expect summary(proposed, desk, at(10))[..2] == [("Cy", :short(30)), ("Cy", :short(30))]
  expect desk.reassign(proposed.reassignment(), at(10)) fails board.Overloaded { .. }
}

test "a change to the board is planned for again, unless the editor has made choices" {
  var desk = sample.desk(), untouched = Proposal(desk, sample.reporter(desk, "ann"), at(10))
  var adjusted = copy untouched
  adjusted.set_taker(sample.story(desk, "Harbor fire"), none)

  profile = sample.story(desk, "Mayor profile")
  desk.set_brief(profile, Brief { ..desk.stories.at(profile).brief, work: 30 })
  desk.remove_story(sample.story(desk, "Council budget"))
  untouched.refresh(desk, at(10))
  adjusted.refresh(desk, at(10))
  expect untouched.takers.size == 2
  expect summary(adjusted, desk, at(10)) == [("", :open), ("", :open)]
  expect desk.is_well_formed(adjusted.reassignment())
}

// Only Ann has time for the feature, and only if the eight briefs all go to the nine others.
test "a long story isn't flagged because a short one went to the only reporter who can take it" {
  var briefs =
    List.filled_by(8, number => Brief { title: "Brief", deadline: at(11, 20 * number), work: 20 })
  briefs.push(Brief { title: "Feature", deadline: at(18), work: 470 })

  var desk = Board.new()
  edna = desk.add_editor(Editor { name: "Edna" })
  zelda = desk.add_reporter(Reporter { name: "Zelda", shift: Shift { start: at(0), end: at(18) } })
  for brief in briefs {
    story = desk.add_story(brief, edna)
    desk.reassign(Reassignment { takers: Map.of_pairs([(story, zelda)]) }, at(0))
  }

  _ = desk.add_reporter(Reporter { name: "Ann", shift: Shift { start: at(10), end: at(18) } })
  for number in 0..9 {
    shift = Shift { start: at(10), end: at(14) }
    _ = desk.add_reporter(Reporter { name: "Reporter {number}", shift })
  }

  proposed = Proposal(desk, zelda, at(10))
  expect summary(proposed, desk, at(10)).last() == ("Ann", :on_time)
  expect proposed.takers.size == 9
}
