// The desk's stories, reporters and editors, and the rules that every change to them has to keep.
// Those changes are in the parts.
part board/countdown, board/people, board/reassignment, board/specs, board/stories, board/workloads
part proofs/countdown

import idmap { Id, IdMap, NamedIdMap }
import unicode
import ./capacity { Job, Minute, Shift, Work, Workload, is_feasible }
import ./names { appearance }

// A person's name or a story's title.
pub type Name = Text where not it.is_empty(), "can't be blank"

pub data Editor { name: Name }
pub data Reporter { name: Name, shift: Shift }

// What a story is, apart from who has it. If it has a count, `work` is what was left when that
// began, so ask `Story.work_left`.
pub data Brief {
  title: Name,
  deadline: Minute,
  work: Work,
  notes: Text = "",
  ran_out: Bool = false,
} where not ran_out or work == 1

pub data Story {
  brief: Brief,
  editor: Id<Editor>,
  reporter: Id<Reporter>? = none,
  count: Count? = none,
}

// The minutes that are taken off a story's hours as they pass, from when it's started to the end of
// its reporter's shift. It's *running* until that end, and keeps its count until it's paused.
pub data Count { start: Minute, end: Minute } where start < end

// Who is to take each of some stories. If a reporter is leaving, any story of theirs that isn't
// listed is left with no reporter.
pub data Reassignment { takers: Map<Id<Story>, Id<Reporter>>, leaver: Id<Reporter>? = none }

pub data NameTaken {}
pub data Overloaded { reporter: Id<Reporter>, shortfall: Int }
pub data EditorInUse { story_count: Size }

// People are keyed by `unicode.name_key`, which is how a saved story names them. A new name also
// has to differ from the others in `appearance`.
pub type Board {
  pub readonly editors: NamedIdMap<Text, Editor>,
  pub readonly reporters: NamedIdMap<Text, Reporter>,
  pub readonly stories: IdMap<Story>,
}
  // Every story's editor is on the desk, and so is its reporter if it has one.
  claim every id: Id<Story> {
    if @stories.get(id) is some(story) {
      @editors.has(story.editor)
        and if story.reporter is some(reporter) { @reporters.has(reporter) }
    }
  }
  // A count lies within the shift of the story's reporter, and ends with it.
  claim every id: Id<Story> {
    if @stories.get(id) is some(story) and story.count is some(count) {
      story.reporter is some(reporter)
        and @reporters.get(reporter)?.shift is some(shift)
        and shift.start <= count.start
        and count.end == shift.end
    }
  }
  // A reporter works on one story at a time.
  claim every first: Id<Story>, second: Id<Story> {
    if @stories.get(first) is some(one) and @stories.get(second) is some(other) {
      first == second or one.reporter != other.reporter or one.count is none or other.count is none
    }
  }
  // Apart from loading a saved board, `reassign` is the only way to hand a story to a reporter.
  claim every method except [reassign, restore_reporter] {
    every id: Id<Story> {
      if @stories.get(id)?.reporter is some(reporter) {
        (old @stories).get(id)?.reporter == reporter
      }
    }
  }

pub fn Board.new() -> Board {
  Board { editors: NamedIdMap.new(), reporters: NamedIdMap.new(), stories: IdMap.new() }
}
