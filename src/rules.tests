// Presses keys at random, and checks the rules in NOTES.md after each. The sums here are written
// from the spec, and use none of the program's, apart from each story's count, which `check_counts`
// follows from one key to the next.
import idmap { Id }
import ./app { App }
import ./board { Board, Brief, Count, Reporter, Story }
import ./capacity { Minute, Shift }
import ./driver { Driver, down, escape, shows }
import ./outlook { Status }
import ./sample
import ./saved

type Choice = Int where 0 <= it <= 2

type Step =
  | move_down
  | move_up
  | assign(Choice)
  | unassign
  | change_editor(Choice)
  | bump
  | bump_back
  | set_hours(Choice)
  | set_deadline(Choice)
  | set_title
  | start_or_pause
  | cut
  | put_back
  | new_story(Choice, Choice)
  | new_reporter(Choice)
  | set_shift(Choice, Choice)
  | put_off_shift(Choice)
  | remove_editor(Choice)
  | leave(Choice)
  | accept
  | propose_again
  | cancel
  | wait(Choice)

fn pick(row: Choice) -> Text { "{down.repeat(row)}\r" }

fn keys_for(step: Step, in_proposal: Bool) -> Text {
  match step {
    :move_down => down
    :move_up => "\x1b[A"
    :assign(row) => "a{pick(row)}"
    :unassign => "u"
    :change_editor(row) => "e{pick(row)}"
    :bump => "b"
    :bump_back => "B"
    :set_hours(hours) => "h{hours}:30\r"
    :set_deadline(hours) => "d+{hours}:30\r"
    :set_title => "t!\r"
    :start_or_pause => "w"
    :cut => "x"
    :put_back => "z"
    :new_story(_, _) | :leave(_) if in_proposal => ""  // n and l aren't keys there.
    :new_story(due, hours) => "n+\r+{due + 1}h\r{hours}:20\r\r"
    :new_reporter(start) => "R{start}\r{start + 9}-16\r"
    :set_shift(row, end) => "\t{down.repeat(row)}s{11 + 3 * end}\r"
    :put_off_shift(row) => "\t{down.repeat(row)}s12-18\r"
    :remove_editor(row) => "\t\t{down.repeat(row)}x\t"
    :leave(row) => "l{pick(row)}"
    :accept => "y"
    :propose_again => "p"
    :cancel => escape
    :wait(_) => ""
  }
}

// Returns a story's brief, with the hours that it has at this minute.
fn brief_at(story: Story, now: Minute) -> Brief {
  Brief { ..story.brief, work: story.work_left(now), ran_out: story.has_run_out(now) }
}

// Returns a reporter's stories, counting those that an open proposal would give them.
fn briefs_of(state: App, reporter: Id<Reporter>) -> List<Brief> {
  state.desk.stories.ids()
    .filter(
      id => state.desk.stories.at(id).reporter == reporter
        or state.proposal?.takers.get(id) == reporter
    )
    .map(id => brief_at(state.desk.stories.at(id), state.clock.now))
}

fn can_finish(state: App, reporter: Id<Reporter>, extra: [Brief], now: Minute) -> Bool {
  shift = state.desk.reporters.at(reporter).shift
  var briefs = briefs_of(state, reporter)
  briefs.extend(extra)

  var clock: Int = max(now, shift.start)
  for brief in briefs.sorted_by(each => each.deadline) {
    clock += brief.work
    if clock > brief.deadline or clock > shift.end { return false }
  }

  true
}

// Returns by how many minutes a reporter will miss this deadline.
fn minutes_short(state: App, reporter: Id<Reporter>, deadline: Minute, now: Minute) -> Int {
  shift = state.desk.reporters.at(reporter).shift
  due = briefs_of(state, reporter).filter(brief => brief.deadline <= deadline)
  max(
    0,
    due.sum(brief => Int(brief.work)) - max(0, min(deadline, shift.end) - max(now, shift.start)),
  )
}

fn check_links(desk: Board) {
  for story in desk.stories.values {
    expect desk.editors.has(story.editor)
    if story.reporter is some(reporter) { expect desk.reporters.has(reporter) }
  }
}

// Returns what the selected story's brief should be after this step.
fn edited(brief: Brief, step: Step, now: Minute) -> Brief {
  match step {
    :bump => Brief { ..brief, deadline: brief.deadline + 15 }
    :bump_back => Brief { ..brief, deadline: brief.deadline - 15 }
    :set_hours(hours) => Brief { ..brief, work: hours * 60 + 30, ran_out: false }
    :set_deadline(hours) => Brief { ..brief, deadline: now + hours * 60 + 30 }
    :set_title => Brief { ..brief, title: "{brief.title}!" }
    else => brief
  }
}

fn check_change(before: App, after: App, step: Step, now: Minute) {
  for id in before.desk.stories.ids() {
    was = before.desk.stories.at(id)
    is_selected = id == before.selected_story()
    expect after.desk.stories.has(id) == not (is_selected and step is :cut)
    story = after.desk.stories.get(id) else continue
    brief = brief_at(was, now)
    expect brief_at(story, now) == if is_selected { edited(brief, step, now) } else { brief }
    expect story.editor == was.editor or (is_selected and step is :change_editor(_))

    if story.reporter == was.reporter { continue }
    if story.reporter is some(taker) { expect can_finish(after, taker, [], now) }
    if step is :accept {
      expect was.reporter is some(leaver) and not after.desk.reporters.has(leaver)
      expect story.reporter == before.proposal?.takers.get(id)
    } else {
      expect is_selected and step is :assign(_) | :unassign and before.proposal is none
    }
  }
}

data Hours { left: Int, is_running: Bool, ran_out: Bool }

fn hours_of(story: Story, now: Minute) -> Hours {
  Hours {
    left: story.work_left(now),
    is_running: story.is_running(now),
    ran_out: story.has_run_out(now),
  }
}

fn shift_for(desk: Board, story: Story) -> Shift? { desk.reporters.at(try story.reporter).shift }

fn is_on_shift(desk: Board, story: Story, now: Minute) -> Bool {
  shift_for(desk, story) is some(shift) and shift.start <= now and now < shift.end
}

// Returns the story that this step should start or pause.
fn toggled_by(step: Step, before: App, now: Minute) -> Id<Story>? {
  id = try before.selected_story()
  is_allowed = before.proposal is none and is_on_shift(before.desk, before.desk.stories.at(id), now)
  if step is :start_or_pause and is_allowed { id } else { none }
}

// Plays the clock a minute at a time, and then the key.
fn check_counts(before: App, after: App, step: Step, now: Minute) {
  toggled = toggled_by(step, before, now)
  for id in before.desk.stories.ids() {
    was = before.desk.stories.at(id)
    story = after.desk.stories.get(id) else continue
    var expected = hours_of(was, before.clock.now)
    for minute in before.clock.now..now {
      if not expected.is_running { break }
      if expected.left == 1 { expected.ran_out = true } else { expected.left -= 1 }
      expected.is_running = is_on_shift(before.desk, was, minute + 1)
    }

    if step is :set_hours(hours) and id == before.selected_story() {
      (expected.left, expected.ran_out) = (hours * 60 + 30, false)
    }

    if toggled is some(chosen) and before.desk.stories.at(chosen).reporter == was.reporter {
      expected.is_running = id == chosen and not expected.is_running
    }

    if story.reporter != was.reporter or not is_on_shift(after.desk, story, now) {
      expected.is_running = false
    }

    expect hours_of(story, now) == expected
  }

  for id in after.reporters {
    expect after.reporters_with_story_running.has(id)
      == after.desk.stories.values.any(story => story.reporter == id and story.is_running(now))
  }
}

// Returns the warning that's due once this story has been started, by trying each minute of it.
fn expected_warning(state: App, started: Story, now: Minute) -> Text {
  reporter = started.reporter else panic("it has just been started")
  earlier = briefs_of(state, reporter)
    .filter(brief => brief.deadline < started.brief.deadline)
    .sorted_by(brief => (brief.deadline, brief.title))

  for minute in now..now + started.work_left(now) {
    if earlier.any(brief => minutes_short(state, reporter, brief.deadline, minute + 1) > 0) {
      name = state.desk.reporters.at(reporter).name
      return "{name} must switch to {earlier[0].title} by {state.clock.show(minute)}."
    }
  }

  ""
}

fn check_notice(before: App, after: App, now: Minute) {
  if before.selected_story() is none { return }
  id = toggled_by(:start_or_pause, before, now) else {
    expect after.notice.starts_with("Refused: ")
    return
  }

  story = after.desk.stories.at(id)
  expect after.notice
    == if story.is_running(now) { expected_warning(after, story, now) } else { "" }
}

fn expected_status(state: App, id: Id<Story>, now: Minute) -> Status {
  story = state.desk.stories.at(id)
  reporter = (if state.proposal is some(proposed) {
    proposed.takers.get(id)
  } else {
    story.reporter
  }) else {
    staying = state.desk.reporters.by_id.ids().filter(other => other != state.proposal?.leaver)
    is_possible = staying.any(other => can_finish(state, other, [brief_at(story, now)], now))
    return if is_possible { :open } else { :no_taker }
  }

  // A proposal flags a story if its taker would be late for anything.
  judged: List<Brief> = if state.proposal is none {
    [story.brief]
  } else {
    briefs_of(state, reporter)
  }

  short = judged.map(brief => minutes_short(state, reporter, brief.deadline, now)).max() else 0
  if short > 0 { return :short(short) }
  if story.has_run_out(now) { :check_in } else { :on_time }
}

fn check_flags(state: App, screen: Str, now: Minute) {
  listed = state.desk.stories.ids().filter(
    id => state.proposal is none or state.desk.stories.at(id).reporter == state.proposal?.leaver
  )
  expect state.outlook.rows.size == listed.size
  for id in listed {
    expect state.outlook.rows.first_where(row => row.story == id)?.status
      == expected_status(state, id, now)
  }

  flagged = listed.count(id => expected_status(state, id, now) is :check_in | :short(_) | :no_taker)
  expect if flagged > 0 {
    shows(screen, "desk {flagged} flagged")
  } else {
    not shows(screen, "flagged")
  }
}

// The board never refuses a fresh proposal, and no story that it leaves over could be added.
fn check_fresh(state: App) {
  expect state.outlook.rows.all(row => row.status is :on_time | :check_in | :no_taker)
  var accepted = copy state
  accepted.perform(:accept_proposal)
  expect accepted.proposal is none
}

fn hours_on(desk: Board, now: Minute) -> (List<Reporter>, List<(Minute, Int)>) {
  assigned = desk.stories.values.filter(story => story.reporter is not none)
  (
    desk.reporters.by_id.values,
    assigned.map(story => (story.brief.deadline, Int(story.work_left(now)))),
  )
}

// Ids aren't saved, so this names the people.
fn as_listed(desk: Board) -> List<(Brief, Count?, Text, Text?)> {
  desk.stories.values.map(
    story => (
      story.brief,
      story.count,
      desk.editors.at(story.editor).name,
      story.reporter.map(id => desk.reporters.at(id).name),
    )
  )
}

fn check_saving(desk: Board) {
  saved.Loaded { desk: again, counts_outside_shift } = saved.decode(saved.encode(desk).bytes)
  expect counts_outside_shift.is_empty()
  expect as_listed(again) == as_listed(desk)
  expect again.reporters.by_id.values == desk.reporters.by_id.values
  expect again.editors.by_id.values == desk.editors.by_id.values
}

// Follows the story that's remembered from one key to the next, and checks what z makes of it.
fn check_last_cut(before: App, after: App, step: Step, now: Minute) {
  if step is :cut and before.selected_story() is some(id) {
    was = before.desk.stories.at(id)
    expect after.last_cut == Story { ..was, brief: brief_at(was, now), count: none }
    return
  }

  if step is not :put_back {
    expect after.last_cut == before.last_cut
    return
  }

  added = after.desk.stories.ids().filter(id => not before.desk.stories.has(id))
  if before.proposal is not none or before.last_cut is none or before.editors.is_empty() {
    expect added.is_empty() and after.last_cut == before.last_cut and after.notice != ""
    return
  }

  cut = before.last_cut else panic("that was just tested")
  expect added.size == 1 and after.selected_story() == added[0] and after.last_cut is none
  story = after.desk.stories.at(added[0])
  expect brief_at(story, now) == cut.brief and not story.is_running(now)
  expect story.editor == cut.editor or not before.desk.editors.has(cut.editor)

  has_time = cut.reporter is some(reporter)
    and before.desk.reporters.has(reporter)
    and can_finish(before, reporter, [cut.brief], now)
  expect story.reporter == if has_time { cut.reporter } else { none }
  expect (after.notice == "") == (story.reporter == cut.reporter)
}

fn take_step(edit desk: Driver, step: Step) {
  before = desk.state
  if step is :wait(length) { desk.now += [1, 15, 90][length] }
  var screen = desk.press(keys_for(step, desk.state.proposal is not none))
  if desk.state.dialog is some(open) {
    screen = desk.press(
      if open is :confirm_cut(_) { "y" } else if step is :put_back { "\r" } else { escape }
    )
  }

  if step is :set_shift(_, _) | :put_off_shift(_) { screen = desk.press("\t\t") }

  after = desk.state
  expect not desk.session.take_hand_over()
  check_links(after.desk)
  check_change(before, after, step, desk.now)
  check_counts(before, after, step, desk.now)
  check_last_cut(before, after, step, desk.now)
  if step is :start_or_pause { check_notice(before, after, desk.now) }
  check_flags(after, screen, desk.now)
  check_saving(after.desk)

  if step is :wait(_) {
    expect after.revision == before.revision and after.proposal?.takers == before.proposal?.takers
  }

  proposed = after.proposal else return
  is_remade = proposed.origin is not :adjusted
    and hours_on(after.desk, desk.now) != hours_on(before.desk, desk.now)
  if before.proposal is none or step is :propose_again or is_remade { check_fresh(after) }
}

fn desk_with_notes() -> Driver {
  var desk = Driver(sample.desk())
  for id in desk.state.desk.stories.ids() {
    desk.state.perform(:set_notes(id, "Call {id.number()}"))
  }

  desk
}

test "each key that edits a story changes only its own field, during a departure too" {
  var desk = desk_with_notes()
  if each(false, true) {
    take_step(edit desk, :start_or_pause)
    take_step(edit desk, :wait(1))
  }

  if each(false, true) { take_step(edit desk, :leave(0)) }
  edits: List<Step> = [
    :bump,
    :bump_back,
    :set_hours(0),
    :set_deadline(2),
    :set_title,
    :change_editor(1),
    :assign(0),
    :unassign,
    :cut,
  ]
  for step in edits { take_step(edit desk, step) }
}

test "the rules hold whatever keys are pressed" (steps: List<Step>, leaver: Choice?) {
  set_time_limit(120s)
  var desk = desk_with_notes()

  // Few runs would get far into a departure by chance.
  if leaver is some(row) { take_step(edit desk, :leave(row)) }
  for step in steps.first_items(30) { take_step(edit desk, step) }
}

// Few of those runs would have a story running for long.
test "the rules hold on a desk that's hard at work" (rounds: List<(Choice, Choice, Step)>) {
  set_time_limit(120s)
  var desk = desk_with_notes()
  for (move, length, step) in rounds.first_items(8) {
    if move > 0 {
      take_step(edit desk, if move == 1 { :move_down } else { :move_up })
    }

    take_step(edit desk, :start_or_pause)
    take_step(edit desk, :wait(length))
    take_step(edit desk, step)
  }
}

// Few of them would have someone leave once a story's hours had run out.
test "the rules hold when a reporter leaves with a story that has run out" (steps: List<Step>) {
  set_time_limit(120s)
  var desk = desk_with_notes()
  opening: List<Step> = [:set_deadline(2), :start_or_pause, :wait(2), :leave(0)]
  for step in opening + steps.first_items(8) { take_step(edit desk, step) }
}

// Few of them would put a story back after much had changed, either.
test "the rules hold whatever happens between a cut and z" (
  rounds: List<(Step, Step, Step)>,
  leaver: Choice?,
) {
  set_time_limit(120s)
  var desk = desk_with_notes()
  for (first, second, third) in rounds.first_items(4) {
    steps: List<Step> = [first, :cut, second, third]
    for step in steps { take_step(edit desk, step) }
    if leaver is some(row) {
      take_step(edit desk, :leave(row))
      take_step(edit desk, :accept)
    }

    take_step(edit desk, :put_back)
  }
}

test "the rules hold when a story is put back after its editor was removed" {
  var desk = desk_with_notes()
  steps: List<Step> = [:change_editor(1), :cut, :remove_editor(1), :put_back]
  for step in steps { take_step(edit desk, step) }
  expect desk.state.editors.size == 1 and desk.state.desk.stories.size() == 4
}

test "no key causes a panic, at any size of screen" (choices: List<u8>, columns: u8, rows: u8) {
  set_time_limit(120s)
  var desk = Driver(sample.desk())
  desk.session.resize((columns, rows / 4))
  _ = desk.press("")
  for choice in choices.first_items(40) {
    events = desk.session.active_events()
    desk.session.send_event(events[choice % events.size])
    _ = desk.press("")
    _ = desk.session.take_hand_over()
    check_links(desk.state.desk)
  }
}
