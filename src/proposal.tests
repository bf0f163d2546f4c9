import ./board { Brief }
import ./outlook { Status }
import ./sample { at }

fn summary(proposed: Proposal, desk: Board, now: Minute) -> List<(Text, Status)> {
  proposed.outlook(desk, now).rows.map(
    row => (
      if proposed.takers.get(row.story) is some(id) { desk.reporters.at(id).name } else { "" },
      row.status,
    )
  )
}

test "the proposal places what it can, flags the rest, and is accepted" {
  var desk = sample.desk()
  proposed = Proposal(desk, sample.reporter(desk, "ann"), at(10))
  expect summary(proposed, desk, at(10)) == [("Bo", :on_time), ("Cy", :on_time), ("", :no_taker)]
  desk.reassign(proposed.reassignment(), at(10))
}

test "an adjustment that overloads someone shows by how much, and is refused" {
  var desk = sample.desk(), proposed = Proposal(desk, sample.reporter(desk, "ann"), at(10))
  proposed.set_taker(sample.story(desk, "Harbor fire"), sample.reporter(desk, "cy"))
  expect summary(proposed, desk, at(10))[..2] == [("Cy", :short(30)), ("Cy", :short(30))]
  expect desk.reassign(proposed.reassignment(), at(10)) fails board.Overloaded { .. }
}

test "a change to the board is planned for again, unless the editor has made choices" {
  var desk = sample.desk(), untouched = Proposal(desk, sample.reporter(desk, "ann"), at(10))
  var adjusted = copy untouched
  adjusted.set_taker(sample.story(desk, "Harbor fire"), none)

  profile = sample.story(desk, "Mayor profile")
  desk.set_brief(profile, Brief { ..desk.stories.at(profile).brief, work: 30 })
  desk.remove_story(sample.story(desk, "Council budget"))
  untouched.refresh(desk, at(10))
  adjusted.refresh(desk, at(10))
  expect untouched.takers.size == 2
  expect summary(adjusted, desk, at(10)) == [("", :open), ("", :open)]
  expect desk.is_well_formed(adjusted.reassignment())
}
