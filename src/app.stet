// The state of the interface, and what an editor can do to it. There are no ports here, so the
// caller says what time it is.
import idmap { Id }
import unicode
import ./action { Action, Outcome, Refusal }
import ./board { Board, Brief, Editor, Reassignment, Reporter, Story, has_same_hours }
import ./capacity { Minute }
import ./form { Form }
import ./notices
import ./outlook { Outlook }
import ./picker { Picker }
import ./proposal { Proposal }
import ./put_back { add_again }
import ./times { WallClock }

pub type App {
  pub readonly desk: Board,
  pub readonly clock: WallClock,
  // While a reporter is leaving, the tables show their stories as this would share them out.
  pub readonly proposal: Proposal? = none,
  // The story that was last taken off the board, paused at that minute. Its people may since have
  // gone.
  pub readonly last_cut: Story? = none,
  // What the three tables list. `refresh` works these out after each change, and not for each key.
  pub readonly outlook: Outlook,
  pub readonly reporters: List<Id<Reporter>> = [],
  pub readonly reporters_with_story_running: Set<Id<Reporter>> = Set(),
  pub readonly editors: List<EditorRow> = [],
  pub story_row: Size = 0,
  pub reporter_row: Size = 0,
  pub editor_row: Size = 0,
  pub dialog: Dialog? = none,
  // Why the last key did nothing, or a word about what it did.
  pub notice: Text = "",
  // Goes up with each action that isn't refused, since the board may then need saving.
  pub readonly revision: Int = 0,
  pub save_problem: Text? = none,
  // The names of the copies of board.json that were made since the last key, and when they were
  // first drawn, by `ui.elapsed`.
  pub copies: List<Text> = [],
  pub copies_drawn_at: Duration = 0s,
}
  // The flags are never out of date. `perform` refreshes them after these helpers.
  claim every method except [apply, set_reporter, start_or_pause] {
    if identical(old @outlook, outlook_for(old @desk, old @proposal, old @clock.now)) {
      identical(@outlook, outlook_for(@desk, @proposal, @clock.now))
    }
  }

fn outlook_for(desk: Board, proposal: Proposal?, now: Minute) -> Outlook {
  claim identical(
    result,
    if proposal is some(proposed) { proposed.outlook(desk, now) } else { Outlook(desk, now) },
  )

  // Whichever table is shown, it doesn't call a story on time when nobody knows how much is left.
  claim every row in result.rows {
    if row.status is :on_time {
      desk.stories.get(row.story) is some(story) and not story.has_run_out(now)
    }
  }

  if proposal is some(proposed) { proposed.outlook(desk, now) } else { Outlook(desk, now) }
}

pub type Dialog = form(Form) | picker(Picker) | confirm_cut(Id<Story>)

pub data EditorRow { editor: Id<Editor>, story_count: Size }

pub fn App.new(take desk: Board, take clock: WallClock) -> App {
  claim identical(result.outlook, outlook_for(result.desk, result.proposal, result.clock.now))

  var made = App { desk, clock, outlook: Outlook { rows: [], workloads: Map() } }
  made.refresh()
  made
}

pub fn App.set_time(edit self, now: Minute) {
  claim @clock.now == now and identical(@desk, old @desk) and identical(@proposal, old @proposal)
  claim @last_cut == old @last_cut

  if now == @clock.now { return }
  @clock.now = now
  @refresh()
  if @dialog is some(:picker(open)) and open.updated(self) is some(updated) {
    @dialog = :picker(updated)
  }
}

// The selection stays on its story, even if that moves in the table.
fn App.refresh(edit self) {
  selected = @selected_story()
  @outlook = outlook_for(@desk, @proposal, @clock.now)
  @reporters =
    @outlook.workloads.keys().sorted_by(id => unicode.name_key(@desk.reporters.at(id).name))
  @reporters_with_story_running = @desk.reporters_with_story_running(@clock.now)
  @editors = @desk.editors.by_id.ids()
    .sorted_by(id => unicode.name_key(@desk.editors.at(id).name))
    .map(editor => EditorRow { editor, story_count: @desk.stories_edited_by(editor).size })

  if selected is some(story) { @select(story) }
}

pub fn App.selected_story(self) -> Id<Story>? { @outlook.rows.get(@story_row)?.story }

// Returns who has this story, or who would have it under the proposal.
pub fn App.reporter_of(self, story: Id<Story>) -> Id<Reporter>? {
  if @proposal is some(proposed) {
    proposed.takers.get(story)
  } else {
    @desk.stories.at(story).reporter
  }
}

fn App.select(edit self, story: Id<Story>) {
  if @outlook.rows.find_where(row => row.story == story) is some(at) { @story_row = at }
}

pub fn App.begin_story(edit self) {
  if @editors.is_empty() {
    @notice = notices.needs_editor
  } else {
    @dialog = :form(form.new_story())
  }
}

// Returns false if the action is refused. Then the notice says why, and its dialog stays open for
// another try.
pub fn App.perform(edit self, action: Action) -> ignorable Bool {
  // Any change is due to be saved.
  claim result == (@revision != old @revision)

  // The board changes just as was asked, unless that's forbidden, and then not at all.
  spec is_forbidden =
    action.breaks_a_rule(old @desk, (old @proposal)?.reassignment(), old @last_cut, old @clock.now)
  claim if result {
    not is_forbidden
      and action.is_carried_out(
        old @desk,
        @desk,
        (old @proposal)?.reassignment(),
        old @last_cut,
        old @clock.now,
      )
  } else {
    (is_forbidden or action is :add_reporter(_) | :add_editor(_)) and identical(@desk, old @desk)
  }

  claim @last_cut
    == if result {
      action.remembered(old @desk, old @last_cut, old @clock.now)
    } else {
      old @last_cut
    }

  // Putting a story back disturbs no other.
  claim if action is :put_back(_) {
    every id: Id<Story> {
      not (old @desk).stories.has(id) or @desk.stories.get(id) == (old @desk).stories.get(id)
    }
  }

  claim if result {
    action.steers(old @proposal, @proposal, @desk)
  } else {
    identical(@proposal, old @proposal)
  }

  // A proposal is fresh when it's made. Until it's adjusted, it's made again whenever anyone's
  // hours or work change.
  claim if @proposal is some(proposed) and proposed.origin is not :adjusted {
    if action is :begin_departure(_) | :propose_again
        or not has_same_hours(old @desk, @desk, @clock.now) {
      proposed.is_fresh(@desk, @clock.now)
    }
  }

  dialog = @dialog.take()
  outcome = @apply(action) catch refusal {
    @dialog = dialog
    @notice = notices.of_refusal(refusal, @desk)
    return false
  }

  @revision += 1
  if action.affects_plans() and edit @proposal is some(proposed) {
    proposed.refresh(@desk, @clock.now)
  }

  @refresh()
  @move_selection(outcome)
  if notices.of_outcome(outcome, self) is some(notice) { @notice = notice }
  true
}

fn App.move_selection(edit self, outcome: Outcome) {
  match outcome {
    :found(story) | :added(story) | :put_back(story, _) => @select(story)
    :departure_begun => @story_row = 0
    :done | :started(_) | :cut(_) => {}
  }
}

// Changes the board or the proposal, or opens the dialog that has to come first. It leaves the
// tables out of date.
fn App.apply(edit self, action: Action) -> Outcome {
  spec is_forbidden =
    action.breaks_a_rule(old @desk, (old @proposal)?.reassignment(), old @last_cut, old @clock.now)
  claim if succeeds {
    not is_forbidden
      and action.is_carried_out(
        old @desk,
        @desk,
        (old @proposal)?.reassignment(),
        old @last_cut,
        old @clock.now,
      )
  } else {
    (is_forbidden or action is :add_reporter(_) | :add_editor(_)) and identical(@desk, old @desk)
  }

  claim if succeeds {
    action.steers(old @proposal, @proposal, @desk)
  } else {
    identical(@proposal, old @proposal) and identical(@outlook, old @outlook)
  }

  claim @last_cut
    == if succeeds {
      action.remembered(old @desk, old @last_cut, old @clock.now)
    } else {
      old @last_cut
    }

  claim identical(@clock, old @clock) and @revision == old @revision

  match action {
    :go_to(story) => return :found(story)
    :draft_story(brief) =>
      @dialog = :picker(picker.of_editors(self, brief.title, editor => :add_story(brief, editor)))
    :add_story(brief, editor) => return :added(@desk.add_story(brief, editor))
    :set_title(story, title) => @desk.set_brief(story, Brief { ..@brief(story), title })
    :set_deadline(story, deadline) => @desk.set_brief(story, Brief { ..@brief(story), deadline })
    :set_work(story, work) => @desk.set_work(story, work, @clock.now)
    :set_notes(story, notes) => @desk.set_brief(story, Brief { ..@brief(story), notes })
    :start_or_pause(story) => return @start_or_pause(story)
    :assign(story, taker) => @set_reporter(story, taker)
    :unassign(story) => @set_reporter(story, none)
    :set_editor(story, editor) => @desk.set_editor(story, editor)
    :bump(story, minutes) => {
      deadline = Minute.of(@brief(story).deadline + minutes) else fail Refusal.off_the_calendar
      @desk.set_brief(story, Brief { ..@brief(story), deadline })
    }
    :remove_story(story) => {
      @desk.pause(story, @clock.now)
      cut = @desk.stories.at(story)
      @desk.remove_story(story)
      @last_cut = cut
      return :cut(cut.brief.title)
    }
    :put_back(new_editor) => {
      cut = @story_to_put_back()
      editor = new_editor else cut.editor
      if @desk.editors.has(editor) {
        (story, lost) = add_again(edit @desk, Story { ..cut, editor }, @clock.now)
        @last_cut = none
        return :put_back(story, lost)
      }

      @dialog = :picker(picker.of_editors(self, cut.brief.title, chosen => :put_back(chosen)))
    }
    :add_reporter(reporter) => _ = @desk.add_reporter(reporter) catch _ { fail Refusal.name_taken }
    :set_shift(reporter, shift) => @desk.set_shift(reporter, shift, @clock.now)
    :begin_departure(leaver) => {
      @proposal = Proposal(@desk, leaver, @clock.now)
      return :departure_begun
    }
    :propose_again => @proposal = Proposal(@desk, @open_proposal().leaver, @clock.now)
    :accept_proposal => {
      @desk.reassign(@open_proposal().reassignment(), @clock.now) catch overload {
        fail Refusal.overloaded(overload)
      }

      @proposal = none
    }
    :cancel_departure => @proposal = none
    :add_editor(editor) => _ = @desk.add_editor(editor) catch _ { fail Refusal.name_taken }
    :remove_editor(editor) => @desk.remove_editor(editor) catch use {
      fail Refusal.editor_in_use(use.story_count)
    }
  }

  :done
}

fn App.brief(self, story: Id<Story>) -> read Brief { @desk.stories.at(story).brief }

fn App.open_proposal(self) -> read Proposal {
  @proposal else panic("a proposal's keys work only while there is one")
}

fn App.set_reporter(edit self, story: Id<Story>, reporter: Id<Reporter>?) {
  if edit @proposal is some(proposed) { return proposed.set_taker(story, reporter) }
  taker = reporter else return @desk.unassign(story, @clock.now)
  change = Reassignment { takers: Map.of_pairs([(story, taker)]) }
  @desk.reassign(change, @clock.now) catch overload { fail Refusal.overloaded(overload) }
}

fn App.start_or_pause(edit self, story: Id<Story>) -> Outcome {
  now = @clock.now
  if @proposal is not none { fail Refusal.departure_open }
  reporter = @desk.stories.at(story).reporter else fail Refusal.no_reporter
  if not @desk.reporters.at(reporter).shift.includes(now) { fail Refusal.off_shift(reporter) }

  if @desk.stories.at(story).is_running(now) {
    @desk.pause(story, now)
    return :done
  }

  @desk.start(story, now)
  :started(story)
}

fn App.story_to_put_back(self) -> Story {
  if @proposal is not none { fail Refusal.departure_open }
  cut = @last_cut else fail Refusal.nothing_cut
  if @desk.editors.by_id.size() == 0 { fail Refusal.no_editors }
  cut
}
