# Reviews

## 7 January 2027
Tried on the built program: departures of 8 to 20 stories against an exact solver; small screens,
the mouse, pastes and odd names; time zones; vim, ed and editors that fail, are suspended or lose
their terminal; 30 MB of notes; and a board.json that was empty, linked, replaced or removed. Also
three minutes of generated and damaged test inputs.

### Bugs, both fixed
1. **A proposal flagged a story that could have been placed.** A reporter left eight 20-minute briefs
   and a 7h50m feature to one reporter with 8 hours and nine with 4. All nine fit, but the search
   gave up and marked the feature `no one can`. On random desks, 14 of 80 departures with 14 or 16
   stories placed too few. A proposal for up to 20 stories is now proved to place as many as any.
2. **Closing could lose the board.** If board.json was removed or damaged after the last change, `q`
   wrote nothing and exited with 0. The board is now saved again, or else printed.

The claims also let an action be refused for no reason, and let an edit drop an open proposal. The
code did neither, and both are now ruled out.

### Left for the owner
Each of these was seen, and the spec didn't settle it. The owner has since decided them all, and
NOTES.md has the rules that hold today.
- **With more than 20 stories, the first bug remains,** under the words "There were too many ways to
  try them all". Twenty briefs and that feature show it. Each story added to the limit would double
  the wait, which is up to 4 seconds at 20.
- **A change on the board silently overwrites a hand edit of board.json** that was made while it was
  open. If the folder is moved and a second copy is started in its place, the first overwrites that
  one's file too. The board could instead keep the other file under a new name.
- **After SIGKILL or a power cut, open notes don't reach their story.** After SIGKILL their draft is
  still in the temporary folder, but nothing says so. The board could keep drafts in its own folder,
  and offer them at the next start.
- **An editor that doesn't wait,** such as `code` without `--wait`, leaves the notes unchanged with
  no message. The board could say so whenever notes come back the same.
- **Notes that aren't saved as UTF-8** lose their accented letters to `�`. The board could refuse
  them and keep the draft.
- **Two names can look the same,** or blank, if one is pasted with a no-break or zero-width space.
  Refusing those would also refuse a saved board that already has them.
- **Keys are dropped for half a second after the user's editor fails,** while the board waits to see
  whether a signal follows. No harm came of it.

## 7 January 2027, after `w` and `z`
Tried on the built program: `x` and `z` twice over, from each table, in a proposal, with a story
running or run out, and after its people had gone; a minute passing with notes, a dialog or a
proposal open, or the board closed; a board.json that was cut short, linked, replaced or given odd
`running_since` times; odd titles, names, hours and deadlines; long lists and small screens; Ctrl-Z;
25 departures of 20 stories, of which the slowest took 5 seconds; and 15,000 random keys, clicks and
pastes, with resizing. A clock that's set back was tried in a test.

### Bugs
None found.

### Left for the owner
Each of these was seen. The owner has since decided them all, and NOTES.md has the rules that hold
today.
- **`x` and then `z` at once can take a story from its reporter, even one that was `on time`.** Ann
  has Budget (2h, due five minutes ago) and Profile (3h, due in six hours, `on time`). Cut Profile,
  and press `z`: "Put Profile back with no reporter, since Ann would be 2h short." It's Budget that's
  short, and `a` won't give Profile back to her until that's dealt with. The ticket has a story come
  back with its reporter, but rule 3 forbids it. Should `z` be an exception?
- **Editing a shift by hand can restart yesterday's story, and lose the minutes that were counted.**
  A 2h story ran for the last 90 minutes of yesterday's shift, so the board shows `30m`, paused. With
  the shift in board.json changed to one that began an hour ago, it shows `*1h`, with no message.
  README.md says to change `running_since` too, but that's easy to miss for a story that looks
  paused. Should the board warn of a `running_since` that's outside its reporter's shift?
- **A proposal doesn't flag a story whose hours have run out.** Ann left one at `1m?`, due in 30
  minutes. It went to Bo, who had one minute to spare by then, as `on time`, and became `! check in`
  only once the proposal was accepted and Ann was gone. The ticket for `w` asked for this. Should a
  proposal ask for new hours first?

## 7 January 2027, where the first two didn't look
Tried on the built program: closing by `q`, SIGTERM and a closed terminal after the file or its
folder was spoiled; 15 kills during saves; a limit on file size; odd FOLDER and TMPDIR values; links
outside the temporary folder; editors that remove the draft, get Ctrl-C or leave a process behind;
notes with every Unicode character; terminal replies and unusual keys; 48 runs of keys sent all at
once and one by one; titles and names such as "Proposal" and "Editors"; similar names in the picker;
midnight and both changes of the clocks with a story running; and departures built to be slow.

### Bug, since fixed
1. **Closing the terminal loses the whole board if board.json was damaged, or its folder removed,
   since the last change.** In an empty folder, add the editor Edna and the story Fire. From another
   shell, run `: > desk/board.json`, as a slip like `jq . desk/board.json > desk/board.json` would.
   Then close the board's terminal window.
   - **Right:** Edna and Fire can still be recovered. Rule 7 says that closing the board doesn't lose
     the desk's work, and README.md says that this covers a file that's removed or damaged meanwhile.
     The board still had all of it, and the disk could be written.
   - **Seen:** The screen gave no warning. The program ended by SIGHUP and left only the empty
     board.json, which the next start refuses. Standard error said that "the board is printed above",
     but that terminal was gone. After `rm -r desk`, nothing was left at all.
   - NOTES.md does say that the board is printed in this case, and after `q` or SIGTERM that keeps
     the work. With only board.json removed, a closed terminal writes it again, as it should.

### Left for the owner
Each of these was seen. The first two have since been fixed.
- **Quitting after board.json was replaced by an older valid board drops the newer work, with no
  message.** Open board.json in a text editor, add the story Fire on the board, save the editor's old
  text, and press `q`. It exits with 0, and Fire is in no file. NOTES.md says that such a file is left
  alone, as an earlier ticket asked. Should the board keep its own version beside it, and say so?
- **Typing someone's whole name exactly can select someone else.** With Jose and José on the desk,
  `a`, "José" and Enter gives the story to Jose. Likewise "Lee Kim" can pick Kim Lee, and "Li Li"
  picks Li. `l` does the same. Both are listed, so it shows before Enter. Should an exact name come
  first?
- **Accepting a proposal is slow if one person takes thousands of stories.** With one-minute stories
  and a shift of six days, written by hand, `y` took 0.3 seconds for 500, 12 for 2,000 and 163 for
  5,000. No real desk has that, so it isn't counted as a bug, but README.md's tenth of a second for
  5,000 stories holds only if they're spread out.
