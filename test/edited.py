#!/usr/bin/env python3
"""A desk of 5,000 stories has had its shifts changed by hand, and is then replaced while it's open."""
import os
from signal import SIGHUP

from desks import at, large_desk, write_board
from terminal import Board, saved_board, timed

# The first 100 stories have run out.
reporters, stories = large_desk(shifts_start=-180)
for story in stories[:100]:
    story["running_since"] = at(-1500)
stories[4999]["title"] = "4998 Story"
older = write_board(reporters, stories)

board = Board("Story 0's count began outside Reporter 0's shift. Check its hours. Likewise for 99 more.")
board.press_timed("/4998 STORY\rtx\r", "4998 Storyx")
board.press_timed("lREPORTER 9\r", "Reporter 9 is leaving")

write_board(reporters, stories)
with timed("closing"):
    os.close(board.keyboard)
    board.wait_for_end(-SIGHUP)

assert open("desk/board-copy-1.json").read() == older
titles = [story["title"] for story in saved_board()["stories"]]
assert len(titles) == 5000 and titles[4998:] == ["Story 4998", "4998 Storyx"]
