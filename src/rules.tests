// Presses keys at random, and checks the rules in NOTES.md after each. The sums here are written
// from the spec, and use none of the program's.
import idmap { Id }
import ./board { Board, Brief, Reporter, Story }
import ./capacity { Minute }
import ./driver { Driver, down, escape }
import ./sample

type Choice = Int where 0 <= it <= 2

type Step =
  | move_down
  | assign(Choice)
  | unassign
  | change_editor(Choice)
  | bump
  | bump_back
  | set_hours(Choice)
  | cut
  | new_story(Choice, Choice)
  | new_reporter(Choice)
  | remove_editor(Choice)
  | leave(Choice)
  | accept
  | propose_again
  | cancel
  | wait(Choice)

fn pick(row: Choice) -> Text { "{down.repeat(row)}\r" }

fn keys_for(step: Step, in_proposal: Bool) -> Text {
  match step {
    :move_down => down
    :assign(row) => "a{pick(row)}"
    :unassign => "u"
    :change_editor(row) => "e{pick(row)}"
    :bump => "b"
    :bump_back => "B"
    :set_hours(hours) => "h{hours}:30\r"
    :cut => "x"
    :new_story(_, _) | :leave(_) if in_proposal => ""  // n and l aren't keys there.
    :new_story(due, hours) => "n+\r+{due + 1}h\r{hours}:20\r\r"
    :new_reporter(start) => "R{start}\r{start + 9}-16\r"
    :remove_editor(row) => "\t\t{down.repeat(row)}x\t"
    :leave(row) => "l{pick(row)}"
    :accept => "y"
    :propose_again => "p"
    :cancel => escape
    :wait(_) => ""
  }
}

fn can_finish(desk: Board, reporter: Id<Reporter>, extra: [Brief], now: Minute) -> Bool {
  shift = desk.reporters.at(reporter).shift
  var briefs =
    desk.stories.values.filter(story => story.reporter == reporter).map(story => story.brief)
  briefs.extend(extra)

  var clock: Int = max(now, shift.start)
  for brief in briefs.sorted_by(each => each.deadline) {
    clock += brief.work
    if clock > brief.deadline or clock > shift.end { return false }
  }

  true
}

fn check_links(desk: Board) {
  for story in desk.stories.values {
    expect desk.editors.has(story.editor)
    if story.reporter is some(reporter) { expect desk.reporters.has(reporter) }
  }
}

fn check_change(before: Board, after: Board, step: Step, now: Minute) {
  for id in before.stories.ids() {
    was = before.stories.at(id)
    story = after.stories.get(id) else {
      expect step is :cut
      continue
    }

    if story.reporter == was.reporter { continue }
    if story.reporter is some(taker) { expect can_finish(after, taker, [], now) }
    if step is :accept {
      expect was.reporter is some(leaver) and not after.reporters.has(leaver)
    }
  }
}

fn check_flags(desk: Driver) {
  shown = desk.state.desk
  for row in desk.state.outlook.rows {
    story = shown.stories.at(row.story)
    if story.reporter is not none { continue }
    is_possible =
      shown.reporters.by_id.ids().any(id => can_finish(shown, id, [story.brief], desk.now))
    expect row.status.is_flagged() == not is_possible
  }
}

test "the rules hold whatever keys are pressed" (steps: List<Step>) {
  set_time_limit(120s)
  var desk = Driver(sample.desk())
  for step in steps.first_items(30) {
    before = desk.state.desk
    if step is :wait(length) { desk.now += [1, 15, 90][length] }
    _ = desk.press(keys_for(step, desk.state.proposal is not none))
    if desk.state.dialog is some(open) {
      _ = desk.press(if open is :confirm_cut(_) { "y" } else { escape })
    }

    expect not desk.session.take_hand_over()
    check_links(desk.state.desk)
    check_change(before, desk.state.desk, step, desk.now)
    if desk.state.proposal is none {
      check_flags(desk)
    } else if step is :propose_again {
      // The board never refuses a fresh proposal.
      var accepted = copy desk.state
      accepted.perform(:accept_proposal)
      expect accepted.proposal is none
    }
  }
}

test "no key causes a panic, at any size of screen" (choices: List<u8>, columns: u8, rows: u8) {
  set_time_limit(120s)
  var desk = Driver(sample.desk())
  desk.session.resize((columns, rows / 4))
  _ = desk.press("")
  for choice in choices.first_items(40) {
    events = desk.session.active_events()
    desk.session.send_event(events[choice % events.size])
    _ = desk.press("")
    _ = desk.session.take_hand_over()
    check_links(desk.state.desk)
  }
}
