#!/usr/bin/env python3
"""A desk of 5,000 stories has had its shifts changed by hand, and is then replaced while it's open."""
import json
import os
import time
from signal import SIGHUP

from day import at
from terminal import Board, saved_board

# The day begins in an hour, so at(-60) is now. The first 100 stories have run out.
names = [f"Reporter {n}" for n in range(100)]
stories = [
    {"title": f"Story {n}", "deadline": at(n), "minutes": 5, "editor": "Edna", "reporter": names[n % 100]}
    for n in range(5000)
]
for story in stories[:100]:
    story["running_since"] = at(-1500)
stories[4999]["title"] = "4998 Story"
os.mkdir("desk")
reporters = [{"name": name, "starts": at(-180), "ends": at(6000)} for name in names]
older = json.dumps({"editors": ["Edna"], "reporters": reporters, "stories": stories})
with open("desk/board.json", "w") as file:
    file.write(older)

board = Board("Story 0's count began outside Reporter 0's shift. Check its hours. Likewise for 99 more.")
for keys, expected in [("/4998 STORY\rtx\r", "4998 Storyx"), ("lREPORTER 9\r", "Reporter 9 is leaving")]:
    began = time.monotonic()
    board.press(keys, expected)
    print(f"{keys!r} took {time.monotonic() - began:.2f} s")

with open("desk/board.json", "w") as file:
    file.write(older)
began = time.monotonic()
os.close(board.keyboard)
board.wait_for_end(-SIGHUP)
print(f"closing took {time.monotonic() - began:.2f} s")

assert open("desk/board-copy-1.json").read() == older
titles = [story["title"] for story in saved_board()["stories"]]
assert len(titles) == 5000 and titles[4998:] == ["Story 4998", "4998 Storyx"]
