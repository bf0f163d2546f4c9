# Notes

## Open questions about the spec
None.

## Rules that must always hold
1. Every story has exactly one editor, who is on the desk, and at most one reporter.
2. No story names a reporter who has left.
3. Nobody is handed a story unless all their work due by each deadline fits the whole minutes that
   they have left before it.
4. An editor can't be removed while a story still names them.
5. When a reporter leaves, no story is lost, and nobody else's story moves.
6. A story with no reporter is flagged if nobody can take it in time, and not if somebody can.
7. However the board closes, if it can save, the next start shows its work, and any version that was
   changed elsewhere is kept.
8. The board never overwrites something that it didn't read or write without keeping it and saying
   where.
9. Every board that an earlier version opened still opens, unchanged.
10. Each minute that passes takes at most one minute off a reporter's work, and none unless they're
    on shift with a story running.
11. While someone works on their earliest-due story and its hours haven't run out, time passing never
    puts any of their stories further behind, unless the clock shows a time before its count began.
12. Hours, marks and statuses are the same whether or not the board stayed open.
13. A story that's put back has the title, deadline, hours and notes that it was taken off with, and
    is on the board once.
14. Putting a story back changes no other story, and pauses none.
15. Typing the whole name of someone who's offered never selects a person with a different name.
16. A story whose hours have run out is never shown as `on time`.

## Other rules
- A reporter's hours are a shift, with a start and an end. Their capacity before a deadline is the
  part of the shift between now and that deadline.
- A minute that has begun still counts, so at 10:00:59 there are 60 minutes until 11:00.
- An estimate is the work that's left. A running story's falls by a minute each time that the clock
  reaches a new one, even while the board is closed. Every status, Free, picker, assignment and
  proposal uses what's left at that minute. Time passing doesn't save the board.
- `w` is refused while a proposal is open, then if the story has no reporter, and then outside the
  shift, which includes its start but not its end. The help leaves it out during a proposal.
- A story pauses when its reporter starts another, when it's unassigned or handed to someone else,
  when the shift ends, or when the shift is changed to leave out the present minute. A leaver's runs
  until the proposal is accepted. Only `w` restarts it, and changing a shift never recounts the past.
- `h` sets what's left as of that minute, and a running story goes on running. No other edit of a
  story disturbs its count.
- A story whose count would reach zero stays at one minute until `h` gives it new hours. It's flagged
  with `! check in` where it would be `on time`. That's so in a proposal too, where it still counts
  as having a taker and can be accepted.
- A clock that's set back returns the minutes that were counted since the story was last started,
  given hours or had its reporter's shift changed. If it's set back into the shift, that also undoes
  the pause at the shift's end. If it's set back to before the count began, the story holds still
  until the clock is back at that minute, even if its reporter falls behind meanwhile.
- If finishing a story that's just been started would leave short one of its reporter's that's due
  earlier, the screen says until the next key when they must switch to their first story. That's the
  last minute at which all the earlier ones are on time, or the present one. It starts anyway.
- `z` puts back the story that was last taken off, paused, with the hours and any `?` that it had in
  that minute. It selects the story and moves to the table of stories. It's refused while a proposal
  is open, and then if there's no story to put back. The help doesn't list it.
- Just one story is remembered, until it's put back, another is taken off, or the board closes.
- After a cut, the screen names the story until the next key, and offers `z` unless a proposal is
  open.
- A story that's put back has its reporter only if they're on the desk and could be assigned it at
  that minute. Otherwise it has none, and the screen says why until the next key. That's so even for
  `x` and then `z` at once, if they were already behind or its deadline has passed.
- If its editor has been removed, `z` asks who edits it, or says to add an editor if there's none. It's
  still remembered until one is picked. Someone who's added again under the same name is a new person.
- In a proposal, a reporter's `*` is for a story of their own, and not one that they would receive.
- In every picker, choices whose whole name or title has been typed come first, in the order that they
  had before the typing, and the first is selected. They're compared as new names are. Text that would
  be refused as a blank name is nobody's whole name, even on a saved board that has a blank one.
- An open picker's hours follow the clock, but its order doesn't change.
- A reporter who's behind can't be given more, even a story that's due much later. So an overdue
  story blocks its reporter until the desk moves its deadline or takes it off the board.
- An edit may make a reporter late. A longer estimate, an earlier deadline or a shorter shift is
  accepted, and the late stories are flagged.
- A reporter may have more than 20 stories, but their departure's proposal may then say that there
  were too many ways to try, and flag a story that another plan would place.
- A time with no date is the next time that the local clock shows it, so 9:00 typed at 10:00 is
  tomorrow. A shift is the next such one to end. The form shows how it's reading either.
- A part of a minute in an estimate counts as a whole one. Dates run from 1970 to 9999.
- A new reporter's name can't look like another reporter's, and likewise for editors. The comparison
  ignores case, U+200B, U+2060 and U+FEFF, and then counts any run of Unicode white space as one
  space, or as none at either end. A typed name or title that's then empty is refused as blank.
  Titles may repeat.
- A saved board may have names that look alike or blank. Only those that differ just in case, in
  white space at either end or in how an accent is encoded count as one person there.
- A proposal moves only the leaver's stories, and counts stories, not their hours, in placing as
  many as it can. It tries whoever has the most time first.
- A proposal may be accepted with stories that have no taker. They stay, with no reporter.
- An adjustment may overload someone, but the proposal can't be accepted until it fits. It's judged
  at the minute that it's accepted, and isn't made again just because time has passed.
- While a proposal is open, a cut, a new deadline or any other edit takes effect at once, and stays
  if the departure is canceled. The proposal is then made again, unless it has been adjusted, or the
  edit was only to notes or to editors, which can't change who has time.
- A proposal that hasn't been accepted is dropped when the board closes.
- A reporter whose shift is over stays on the board, with no capacity, until they leave by `l`.
- Only one copy of the program can have a board open.
- Before a save replaces a board.json that isn't what this board last read or wrote, those bytes are
  kept under the first free name of the form board-copy-N.json, with the same permissions. If they
  can't be, the save fails. A missing file needs no copy, and nor does what a failed save wrote.
- The screen names a copy until the next key, not counting keys that arrive before it's painted.
  Standard error names any copy that's made as the board closes, or that no key has dismissed.
- A save that fails after making its copy uses the same one at the next try, and names it again when
  it succeeds.
- If a board opens with a story whose saved count began outside its reporter's shift, the screen says
  so until the next key. It names the first in the table, and adds "Likewise for 2 more." if there are
  others. Only minutes within the shift count. The warning is given at each start until the board
  saves a change to anything, since that moves the count's beginning into the shift, or drops it.
- A board.json that can't be read, or that breaks a rule, is left alone, and the program exits with 1.
  That includes a running story with no reporter, or two for one reporter.
- A save that fails is shown and tried again. If it still fails at the end, the board is printed.
- However the board closes, it saves if board.json is missing or isn't what it last read or wrote,
  even with no changes of its own. If the folder has gone, closing makes it again, though no other
  save does. If that save succeeds, the exit is as for any other close.
- A signal that arrives during that last save waits up to five seconds for it, and then ends the
  program.
- If the folder is a link to one that has gone, that isn't made again, so the save fails.
- Whenever the user's editor succeeds and the notes are the same, the screen says so until the next
  key, in case the editor didn't wait.
- Bytes in notes that aren't UTF-8 become `�`. Whenever notes come back with more of those than they
  had, the screen warns until the next key, or standard error does if the board is being stopped.
- If the user's editor fails after saving, the notes don't change, and the board says where the
  draft is. Keys are dropped for half a second after it fails.
- If the board is stopped by a signal or a closed terminal while notes are open, the story gets what
  was last saved in the editor. That holds too if the editor failed less than half a second before.
