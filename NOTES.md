# Notes

## Open questions about the spec
None.

## Rules that must always hold
1. Every story has exactly one editor and at most one reporter, and they're on the desk. So an
   editor can't be removed while a story names them, and no story names a reporter who has left.
2. Nobody is handed a story unless all their work due by each deadline fits the whole minutes that
   they have left before it.
3. When a reporter leaves, no story is lost, and nobody else's story moves.
4. A story with no reporter is flagged if nobody can take it in time, and not if somebody can.
5. A story whose hours have run out is never shown as `on time`.
6. Each minute that passes takes at most one minute off a reporter's work, and none unless they're on
   shift with a story running.
7. While someone works on their earliest-due story and its hours haven't run out, time passing never
   puts any of their stories further behind, unless the clock shows a time before its count began.
8. Hours, marks and statuses are the same whether or not the board stayed open.
9. A story that's put back is on the board once, with the title, deadline, hours and notes that it
   was taken off with. No other story changes or pauses.
10. Typing the whole name of someone who's offered never selects a person with a different name.
11. However the board closes, if it can save, the next start shows its work. It never overwrites
    something that it didn't read or write without keeping it and saying where.
12. Every board that an earlier version opened still opens, unchanged.

## Other rules
These are the ones that neither SPEC.md nor README.md gives. Every message but "Not saved" lasts
until the next key.

### Time
- A minute that has begun still counts, so at 10:00:59 there are 60 minutes until 11:00. A part of a
  minute in an estimate counts as a whole one. A shift includes its start but not its end.
- A time with no date is the next time that the local clock shows it, so 9:00 typed at 10:00 is
  tomorrow. A shift is the next such one to end. The form shows how it's reading either. Dates run
  from 1970 to 9999.
- A reporter who's behind can't be given more, even a story that's due much later. So an overdue
  story blocks its reporter until the desk moves its deadline or takes it off the board.
- A reporter whose shift is over stays on the board, with no capacity, until they leave by `l`.

### A story's count
- `w` is refused while a proposal is open, when the help leaves it out, then if the story has no
  reporter, and then outside the shift.
- Every status, Free, picker, assignment and proposal uses what's left at that minute. An open
  picker's hours follow the clock, but its order doesn't change.
- New hours and a new shift count from the minute that they're set, and never recount the past. A
  running story runs on, unless the new shift leaves out that minute. No other edit disturbs a count.
- A clock that's set back returns the minutes that were counted since the story was last started,
  given hours or had its reporter's shift changed. That can undo a `?`, or the pause at a shift's
  end. Before the count's beginning the story holds still, even if its reporter falls behind.
- The warning to switch is given if finishing the story that's just been started would leave short
  one that's due earlier. It names the reporter's first story, and the last minute at which all the
  earlier ones are on time, or the present one. The story starts anyway.
- The warning about a saved count that began outside its shift names the first such story in the
  table, and adds "Likewise for 2 more." if there are others. It's given at each start until the
  board saves a change to anything, since that moves the count's beginning into the shift, or drops it.

### Cutting and putting back
- After a cut, the screen names the story, and offers `z` unless a proposal is open. The help doesn't
  list `z`, which is refused while a proposal is open, and then if there's no story to put back.
- `z` selects the story and moves to the table of stories. The story keeps any `?`. Its reporter is
  judged as for any assignment, so even `x` and then `z` at once takes it from someone who's behind.
- If its editor has been removed, the story is remembered until another is picked, and `z` says to
  add one if there's none. Someone who's added again under the same name is a new person.

### Proposals
- A proposal counts stories, not their hours, in placing as many as it can. It tries whoever has the
  most time first. A story at `! check in` counts as having a taker, and can be accepted.
- An adjustment may overload someone, but the proposal can't be accepted until it fits. It's judged
  at the minute that it's accepted, and isn't made again just because time has passed.
- While a proposal is open, an edit takes effect at once, and stays if the departure is canceled. The
  proposal is then made again, unless it has been adjusted, or the edit was only to notes or editors.
- A leaver's story runs until the proposal is accepted. Meanwhile a reporter's `*` is for a story of
  their own, and not one that they would receive.
- A proposal that hasn't been accepted is dropped when the board closes.

### Names
- Names are compared without their case, U+200B, U+2060 or U+FEFF, and then any run of Unicode white
  space counts as one space, or as none at either end. A typed name or title that's then empty is
  refused as blank, and in a picker it's nobody's whole name. Titles may repeat.
- If several choices in a picker have the whole name that's typed, they keep their earlier order.
- A saved board may have names that look alike or blank. Only those that differ just in case, in
  white space at either end or in how an accent is encoded count as one person there.

### Saving and closing
- A copy has the bytes and the permissions of the board.json that it keeps. If it can't be made, the
  save fails. A missing file needs no copy, and nor does what a failed save wrote. A save that fails
  after making its copy uses the same one at the next try, and names it again when it succeeds.
- Keys that arrive before a copy's name is painted don't dismiss it. Standard error names any copy
  that's made as the board closes, or that no key has dismissed.
- Only closing makes a missing folder again, and not if it's a link to one that has gone. Closing
  replaces a missing or changed file even if the board has no changes, and then exits as usual.
- A signal that arrives during the last save waits up to five seconds for it, and then ends the
  program.

### Notes
- Whenever the user's editor succeeds and the notes are the same, the screen says so, in case the
  editor didn't wait.
- Bytes in notes that aren't UTF-8 become `�`. Whenever notes come back with more of those than they
  had, the screen warns, or standard error does if the board is being stopped.
- If the user's editor fails after saving, the notes don't change, and the board says where the
  draft is. Keys are dropped for half a second after it fails.
- If the board is stopped by a signal or a closed terminal while notes are open, the story gets what
  was last saved in the editor. That holds too if the editor failed less than half a second before.
