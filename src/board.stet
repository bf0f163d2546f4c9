// The desk's stories, reporters and editors, and every change that can be made to them.
part countdown, proofs/countdown

import idmap { Id, IdMap, NamedIdMap }
import unicode
import ./capacity { Job, Minute, Shift, Work, Workload, is_feasible }
import ./names { appearance }

// A person's name or a story's title.
pub type Name = Text where not it.is_empty(), "can't be blank"

pub data Editor { name: Name }
pub data Reporter { name: Name, shift: Shift }

// What a story is, apart from who has it. If it has a count, `work` is what was left when that
// began, so ask `Story.work_left`.
pub data Brief {
  title: Name,
  deadline: Minute,
  work: Work,
  notes: Text = "",
  ran_out: Bool = false,
} where not ran_out or work == 1

pub data Story {
  brief: Brief,
  editor: Id<Editor>,
  reporter: Id<Reporter>? = none,
  count: Count? = none,
}

// The minutes that are taken off a story's hours as they pass, from when it's started to the end of
// its reporter's shift. It's *running* until that end, and keeps its count until it's paused.
pub data Count { start: Minute, end: Minute } where start < end

// Who is to take each of some stories. If a reporter is leaving, any story of theirs that isn't
// listed is left with no reporter.
pub data Reassignment { takers: Map<Id<Story>, Id<Reporter>>, leaver: Id<Reporter>? = none }

pub data NameTaken {}
pub data Overloaded { reporter: Id<Reporter>, shortfall: Int }
pub data EditorInUse { story_count: Size }

// People are keyed by `unicode.name_key`, which is how a saved story names them. A new name also
// has to differ from the others in `appearance`.
pub type Board {
  pub readonly editors: NamedIdMap<Text, Editor>,
  pub readonly reporters: NamedIdMap<Text, Reporter>,
  pub readonly stories: IdMap<Story>,
}
  // Every story's editor is on the desk, and so is its reporter if it has one.
  claim every id: Id<Story> {
    if @stories.get(id) is some(story) {
      @editors.has(story.editor)
        and if story.reporter is some(reporter) { @reporters.has(reporter) }
    }
  }
  // A count lies within the shift of the story's reporter, and ends with it.
  claim every id: Id<Story> {
    if @stories.get(id) is some(story) and story.count is some(count) {
      story.reporter is some(reporter)
        and @reporters.get(reporter)?.shift is some(shift)
        and shift.start <= count.start
        and count.end == shift.end
    }
  }
  // A reporter works on one story at a time.
  claim every first: Id<Story>, second: Id<Story> {
    if @stories.get(first) is some(one) and @stories.get(second) is some(other) {
      first == second or one.reporter != other.reporter or one.count is none or other.count is none
    }
  }
  // Apart from loading a saved board, `reassign` is the only way to hand a story to a reporter.
  claim every method except [reassign, restore_reporter] {
    every id: Id<Story> {
      if @stories.get(id)?.reporter is some(reporter) {
        (old @stories).get(id)?.reporter == reporter
      }
    }
  }

pub fn Board.new() -> Board {
  Board { editors: NamedIdMap.new(), reporters: NamedIdMap.new(), stories: IdMap.new() }
}

// This id now finds this value, or none, and every other id finds what it did before.
spec fn differs_only_at<T>(before: IdMap<T>, after: IdMap<T>, id: Id<T>, value: T?) -> Bool {
  every other: Id<T> {
    identical(after.get(other), if other == id { value } else { before.get(other) })
  }
}

pub spec fn changes_only_story(before: Board, after: Board, id: Id<Story>, story: Story?) -> Bool {
  differs_only_at(before.stories, after.stories, id, story)
    and identical(after.reporters, before.reporters)
    and identical(after.editors, before.editors)
}

pub spec fn changes_only_reporter(
  before: Board,
  after: Board,
  id: Id<Reporter>,
  reporter: Reporter?,
) -> Bool {
  differs_only_at(before.reporters.by_id, after.reporters.by_id, id, reporter)
    and identical(after.stories, before.stories)
    and identical(after.editors, before.editors)
}

pub spec fn changes_only_editor(
  before: Board,
  after: Board,
  id: Id<Editor>,
  editor: Editor?,
) -> Bool {
  differs_only_at(before.editors.by_id, after.editors.by_id, id, editor)
    and identical(after.stories, before.stories)
    and identical(after.reporters, before.reporters)
}

// Each story has the reporter that the reassignment gives it, any leaver has gone, and that's all.
pub spec fn is_reassigned(before: Board, after: Board, change: Reassignment, now: Minute) -> Bool {
  identical(after.editors, before.editors)
    and every id: Id<Reporter> {
      identical(
        after.reporters.get(id),
        if id == change.leaver { none } else { before.reporters.get(id) },
      )
    }
    and every id: Id<Story> {
      identical(
        after.stories.get(id),
        before.stories.get(id)
          .map(was => was.handed_to(reporter_after(change, id, was.reporter), now)),
      )
    }
}

// The story is on the board once more, and isn't running. It has its reporter just if they're on
// the desk and could finish it with all of their other work. Nothing else changes.
pub spec fn is_put_back(before: Board, after: Board, cut: Story, now: Minute) -> Bool {
  job = Job { deadline: cut.brief.deadline, work: cut.brief.work }
  has_time = cut.reporter is some(id)
    and before.reporters.get(id)?.shift is some(shift)
    and is_feasible(shift, jobs_of(before.stories, id, now) + [job], now)

  story = Story {
    brief: cut.brief,
    editor: cut.editor,
    reporter: if has_time { cut.reporter } else { none },
  }

  any id: Id<Story> {
    not before.stories.has(id) and changes_only_story(before, after, id, story)
  }
}

// The same people have the same shifts and the same work, which is due at the same times.
pub spec fn has_same_hours(before: Board, after: Board, now: Minute) -> Bool {
  every id: Id<Reporter> {
    after.reporters.get(id)?.shift == before.reporters.get(id)?.shift
  } and every id: Id<Story> { assignment(after, id, now) == assignment(before, id, now) }
}

spec fn assignment(desk: Board, id: Id<Story>, now: Minute) -> (Id<Reporter>, Minute, Work)? {
  story = try desk.stories.get(id)
  (try story.reporter, story.brief.deadline, story.work_left(now))
}

pub spec fn Board.has_editor_like(self, name: Str) -> Bool {
  any id: Id<Editor> {
    @editors.get(id) is some(editor) and appearance(editor.name) == appearance(name)
  }
}

pub spec fn Board.has_reporter_like(self, name: Str) -> Bool {
  any id: Id<Reporter> {
    @reporters.get(id) is some(reporter) and appearance(reporter.name) == appearance(name)
  }
}

pub fn Board.add_editor(edit self, take editor: Editor) -> Id<Editor> {
  claim if (old self).has_editor_like(old editor.name) { fails }
  claim if succeeds {
    not (old @editors).has(result) and changes_only_editor(old self, self, result, old editor)
  } else {
    identical(self, old self)
  }

  wanted = appearance(editor.name)
  if @editors.by_id.values.any(other => appearance(other.name) == wanted) { fail NameTaken {} }
  @add_saved_editor(editor)
}

// For loading a saved board, which may have names that look alike.
pub fn Board.add_saved_editor(edit self, take editor: Editor) -> Id<Editor> {
  claim if succeeds {
    not (old @editors).has(result) and changes_only_editor(old self, self, result, old editor)
  } else {
    identical(self, old self)
  }

  @editors.add(unicode.name_key(editor.name), editor) else fail NameTaken {}
}

pub fn Board.stories_edited_by(self, editor: Id<Editor>) -> List<Id<Story>> {
  claim every id: Id<Story> { result.has(id) == (@stories.get(id)?.editor == editor) }

  @stories.ids().filter(id => @stories.at(id).editor == editor)
}

pub fn Board.remove_editor(edit self, editor: Id<Editor>) {
  claim succeeds == every id: Id<Story> { (old @stories).get(id)?.editor != editor }
  claim if succeeds { not @editors.has(editor) } else { identical(self, old self) }
  claim if succeeds { changes_only_editor(old self, self, editor, none) }
  claim identical(@stories, old @stories)

  edited = @stories_edited_by(editor)
  if not edited.is_empty() { fail EditorInUse { story_count: edited.size } }
  _ = @editors.remove(editor)
}

pub fn Board.add_reporter(edit self, take reporter: Reporter) -> Id<Reporter> {
  claim if (old self).has_reporter_like(old reporter.name) { fails }
  claim if succeeds {
    not (old @reporters).has(result) and changes_only_reporter(old self, self, result, old reporter)
  } else {
    identical(self, old self)
  }

  wanted = appearance(reporter.name)
  if @reporters.by_id.values.any(other => appearance(other.name) == wanted) { fail NameTaken {} }
  @add_saved_reporter(reporter)
}

// For loading a saved board, which may have names that look alike.
pub fn Board.add_saved_reporter(edit self, take reporter: Reporter) -> Id<Reporter> {
  claim if succeeds {
    not (old @reporters).has(result) and changes_only_reporter(old self, self, result, old reporter)
  } else {
    identical(self, old self)
  }

  @reporters.add(unicode.name_key(reporter.name), reporter) else fail NameTaken {}
}

// A story begins with no reporter.
pub fn Board.add_story(edit self, take brief: Brief, editor: Id<Editor>) -> Id<Story> {
  require @editors.has(editor)
  claim not (old @stories).has(result)
  claim changes_only_story(old self, self, result, Story { brief: old brief, editor })
  claim @stories.values == (old @stories).values + [@stories.at(result)]
  claim @stories.position_of(result) == (old @stories).size()

  @stories.add(Story { brief, editor })
}

pub fn Board.set_brief(edit self, story: Id<Story>, take brief: Brief) {
  require @stories.has(story)
  claim changes_only_story(old self, self, story, Story {
    ..(old @stories).at(story),
    brief: old brief,
  })

  @stories.at(story).brief = brief
}

pub fn Board.set_editor(edit self, story: Id<Story>, editor: Id<Editor>) {
  require @stories.has(story) and @editors.has(editor)
  claim changes_only_story(old self, self, story, Story { ..(old @stories).at(story), editor })

  @stories.at(story).editor = editor
}

pub fn Board.remove_story(edit self, story: Id<Story>) {
  claim changes_only_story(old self, self, story, none)

  _ = @stories.remove(story)
}

// For loading a saved board, whose reporters may have fallen behind since they took their stories.
pub fn Board.restore_reporter(edit self, story: Id<Story>, reporter: Id<Reporter>) {
  require @stories.has(story) and @reporters.has(reporter) and @stories.at(story).count is none
  claim changes_only_story(old self, self, story, Story { ..(old @stories).at(story), reporter })

  @stories.at(story).reporter = reporter
}

pub fn Board.unassign(edit self, story: Id<Story>, now: Minute) {
  require @stories.has(story)
  claim changes_only_story(old self, self, story, (old @stories).at(story).handed_to(none, now))

  @stories.at(story).hand_to(none, now)
}

pub fn Board.stories_reported_by(self, reporter: Id<Reporter>) -> List<Id<Story>> {
  claim every id: Id<Story> { result.has(id) == (@stories.get(id)?.reporter == reporter) }

  @stories.ids().filter(id => @stories.at(id).reporter == reporter)
}

// Returns whether a reassignment makes sense here, whatever anyone's hours are.
pub fn Board.is_well_formed(self, change: Reassignment) -> Bool {
  every story, taker in change.takers {
    @stories.has(story)
      and @reporters.has(taker)
      and taker != change.leaver
      and (change.leaver is none or @stories.at(story).reporter == change.leaver)
  }
}

// Everyone who receives a story could finish all of their work in time.
pub spec fn Board.is_in_time(self, change: Reassignment, now: Minute) -> Bool {
  every _, taker in change.takers {
    @reporters.get(taker) is some(reporter)
      and is_feasible(reporter.shift, jobs_of(reassigned(@stories, change, now), taker, now), now)
  }
}

// Carries out all of a reassignment, or else none of it.
pub fn Board.reassign(edit self, change: Reassignment, now: Minute) {
  require @is_well_formed(change)

  claim succeeds == (old self).is_in_time(change, now)

  claim if succeeds {
    identical(@stories, reassigned(old @stories, change, now))
  } else {
    identical(self, old self)
  }

  claim if succeeds { is_reassigned(old self, self, change, now) }
  claim change.leaver is not none or identical(@reporters, old @reporters)

  // A departure loses no story, and doesn't touch a story that was someone else's.
  claim every id: Id<Story> {
    if (old @stories).get(id) is some(was) {
      @stories.get(id) is some(story)
        and story.paused(now).brief == was.paused(now).brief
        and story.editor == was.editor
        and (change.leaver is none or was.reporter == change.leaver or story == was)
    }
  }

  after = reassigned(@stories, change, now)
  for _, taker in change.takers {
    shortfall = workload(after, taker, @reporters.at(taker).shift, now).shortfall()
    if shortfall > 0 { fail Overloaded { reporter: taker, shortfall } }
  }

  @stories = after
  if change.leaver is some(leaver) { _ = @reporters.remove(leaver) }
}

// Returns what each reporter who stays would have after a reassignment, whether or not it fits.
pub fn Board.workloads_after(
  self,
  change: Reassignment,
  now: Minute,
) -> Map<Id<Reporter>, Workload> {
  claim @are_workloads(result, reassigned(@stories, change, now), change.leaver, now)

  @workloads_from(reassigned(@stories, change, now), change.leaver, now)
}

pub fn Board.workloads(self, now: Minute) -> Map<Id<Reporter>, Workload> {
  claim @are_workloads(result, @stories, none, now)

  @workloads_from(@stories, none, now)
}

fn Board.workloads_from(
  self,
  stories: IdMap<Story>,
  leaver: Id<Reporter>?,
  now: Minute,
) -> Map<Id<Reporter>, Workload> {
  claim @are_workloads(result, stories, leaver, now)

  staying = @reporters.by_id.ids().filter(id => id != leaver)
  Map.of(staying, id => (id, workload(stories, id, @reporters.at(id).shift, now)))
}

// Everyone but the leaver has a workload, with their own shift and just the stories that name them.
pub spec fn Board.are_workloads(
  self,
  loads: Map<Id<Reporter>, Workload>,
  stories: IdMap<Story>,
  leaver: Id<Reporter>?,
  now: Minute,
) -> Bool {
  every id: Id<Reporter> {
    loads.has(id) == (@reporters.has(id) and id != leaver)
      and if loads.get(id) is some(load) {
        load.shift == @reporters.at(id).shift
          and load.jobs == jobs_of(stories, id, now)
          and load.now == now
      }
  }
}

// Sorts stories by deadline, and then by title.
pub fn Board.in_deadline_order(self, take stories: List<Id<Story>>) -> List<Id<Story>> {
  claim is_permutation(result, old stories)

  stories.sorted_by(
    id => (@stories.at(id).brief.deadline, @stories.at(id).brief.title, id.number())
  )
}

pub fn reassigned(stories: IdMap<Story>, change: Reassignment, now: Minute) -> IdMap<Story> {
  claim result.ids() == stories.ids()
  claim every id: Id<Story> { result.has(id) == stories.has(id) }
  claim every id: Id<Story> {
    if stories.get(id) is some(was) {
      result.at(id) == was.handed_to(reporter_after(change, id, was.reporter), now)
    }
  }

  var after = copy stories
  ids = stories.ids()
  for at, id in ids {
    invariant every other: Id<Story> {
      if stories.get(other) is some(was) {
        after.at(other)
          == if ids[..at].has(other) {
            was.handed_to(reporter_after(change, other, was.reporter), now)
          } else {
            was
          }
      }
    }

    edit story = after.at(id)
    if change.takers.get(id) is some(taker) {
      story.hand_to(taker, now)
    } else if story.reporter == change.leaver {
      story.hand_to(none, now)
    }
  }

  after
}

pub spec fn reporter_after(
  change: Reassignment,
  story: Id<Story>,
  was: Id<Reporter>?,
) -> Id<Reporter>? {
  if change.takers.has(story) {
    change.takers.get(story)
  } else if was == change.leaver {
    none
  } else {
    was
  }
}

pub spec fn jobs_of(stories: IdMap<Story>, reporter: Id<Reporter>, now: Minute) -> [Job] {
  stories.values
    .filter(story => story.reporter == reporter)
    .map(story => Job { deadline: story.brief.deadline, work: story.work_left(now) })
}

fn workload(stories: IdMap<Story>, reporter: Id<Reporter>, shift: Shift, now: Minute) -> Workload {
  claim result.jobs == jobs_of(stories, reporter, now)
    and result.shift == shift
    and result.now == now

  var jobs = List<Job>()
  for story in stories.values {
    if story.reporter == reporter { jobs.push(story.job(now)) }
  }

  Workload(shift, jobs, now)
}
