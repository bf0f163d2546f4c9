# Notes

## Open questions about the spec
- **What are a reporter's "hours"?** Here they're a shift, with a start and an end. A reporter's
  capacity before a deadline is the part of the shift between now and that deadline.
- **Does an estimate run down as the clock does?** Here it doesn't, since the board can't know what
  a reporter is working on. It's the work that's left, and the desk lowers it by hand.
- **May a reporter who's already behind be given more?** Here they may not, even if the new story is
  due much later, since the spec says "each deadline". So an overdue story blocks its reporter until
  the desk moves its deadline or takes it off the board.
- **May an edit make a reporter late?** Here it may. A longer estimate, an earlier deadline or a
  shorter shift is a fact and not a reassignment, so it's accepted and the late stories are flagged.
- **Can one reporter have more than 20 stories?** Here they can, but their departure's proposal may
  then say that there were too many ways to try, and flag a story that another plan would place.
- **Does a minute that has begun still count?** Here it does, so at 10:00:59 there are still 60
  minutes until 11:00. Leaving it out would refuse a story that fits exactly.

REVIEWS.md has some smaller questions.

## Rules that must always hold
1. Every story has exactly one editor, who is on the desk, and at most one reporter.
2. No story names a reporter who has left.
3. Nobody is handed a story unless all their work due by each deadline fits the whole minutes that
   they have left before it.
4. An editor can't be removed while a story still names them.
5. When a reporter leaves, no story is lost, and nobody else's story moves.
6. A story with no reporter is flagged if nobody can take it in time, and not if somebody can.
7. Closing the board doesn't lose the desk's work.

## Other rules
- A time with no date is the next time that the local clock shows it, so 9:00 typed at 10:00 is
  tomorrow. A shift is the next such one to end. The form shows how it's reading either.
- A part of a minute in an estimate counts as a whole one. Dates run from 1970 to 9999.
- Two reporters can't share a name, whatever its case, and nor can two editors. Titles may repeat.
- A proposal moves only the leaver's stories, and counts stories, not their hours, in placing as
  many as it can. It tries whoever has the most time first.
- A proposal may be accepted with stories that have no taker. They stay, with no reporter.
- An adjustment may overload someone, but the proposal can't be accepted until it fits. It's judged
  at the minute that it's accepted, and isn't made again just because time has passed.
- While a proposal is open, a cut, a new deadline or any other edit takes effect at once, and stays
  if the departure is canceled. The proposal is then made again, unless it has been adjusted, or the
  edit was only to notes or to editors, which can't change who has time.
- A proposal that hasn't been accepted is dropped when the board closes.
- A reporter whose shift is over stays on the board, with no capacity, until they leave by `l`.
- Only one copy of the program can have a board open. Edit board.json by hand only while none has.
- A board.json that can't be read, or that breaks a rule, is left alone, and the program exits with 1.
- A save that fails is shown and tried again. If it still fails at the end, the board is printed.
- If board.json is missing when the board closes, it's written again. If it has been damaged since
  the last save, it's left alone, the board is printed, and the program exits with 1.
- If the user's editor fails after saving, the notes don't change, and the board says where the
  draft is.
- If the board is stopped by a signal or a closed terminal while notes are open, the story gets what
  was last saved in the editor. That holds too if the editor failed less than half a second before.
