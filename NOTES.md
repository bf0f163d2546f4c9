# Notes

## Open questions about the spec
- **What are a reporter's "hours"?** Here they're a shift, with a start and an end. A reporter's
  capacity before a deadline is the part of the shift between now and that deadline.
- **Does an estimate run down as the clock does?** Here it doesn't, since the board can't know what
  a reporter is working on. It's the work that's left, and the desk lowers it by hand.
- **May a reporter who's already behind be given more?** Here they may not, even if the new story is
  due much later, since the spec says "each deadline". So an overdue story blocks its reporter until
  the desk moves its deadline or takes it off the board.
- **May an edit make a reporter late?** Here it may. A longer estimate, an earlier deadline or a
  shorter shift is a fact and not a reassignment, so it's accepted and the late stories are flagged.

## Rules that must always hold
1. Every story has exactly one editor, who is on the desk, and at most one reporter.
2. No story names a reporter who has left.
3. Nobody is handed a story unless all their work due by each deadline fits the whole minutes that
   they have left before it.
4. An editor can't be removed while a story still names them.
5. When a reporter leaves, no story is lost, and nobody else's story moves.
6. A story with no reporter is flagged if nobody can take it in time, and not if somebody can.
7. Closing the board doesn't lose the desk's work.
