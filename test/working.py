#!/usr/bin/env python3
"""Each of 100 reporters has had one of a desk's 5,000 stories running for an hour."""
from desks import at, large_desk, write_board
from terminal import Board

reporters, stories = large_desk(shifts_start=-180)
for story in stories[:100]:
    story.update(minutes=90, running_since=at(-120))
stories[0]["minutes"] = 10
stories[4900]["minutes"] = 600
write_board(reporters, stories)

board = Board()
board.press_timed("/story 4900\rw", "must switch to Story 0 by")
board.press_timed("l99\r", "50 of 50")
board.press_timed("y", "╭ Stories")

saved = board.quit()["stories"]
assert [n for n, story in enumerate(saved) if "running_since" in story] == [*range(1, 99), 4900]
assert saved[0]["minutes"] == 1 and saved[0]["ran_out"]
since = at(-120).replace("Z", ".000Z")
assert all(story["minutes"] == 90 and story["running_since"] == since for story in saved[1:99])

# The clock may have reached another minute while this ran.
assert saved[99]["minutes"] in (30, 29) and saved[99]["reporter"] != "Reporter 99"
