#!/usr/bin/env python3
"""Each of 100 reporters has had one of a desk's 5,000 stories running for an hour."""
import json
import os
import time

from day import at
from terminal import Board

# The day begins in an hour, so at(-60) is now.
names = [f"Reporter {n}" for n in range(100)]
stories = [
    {"title": f"Story {n}", "deadline": at(n), "minutes": 5, "editor": "Edna", "reporter": names[n % 100]}
    for n in range(5000)
]
for story in stories[:100]:
    story.update(minutes=90, running_since=at(-120))
stories[0]["minutes"] = 10
stories[4900]["minutes"] = 600
os.mkdir("desk")
with open("desk/board.json", "w") as file:
    reporters = [{"name": name, "starts": at(-180), "ends": at(6000)} for name in names]
    json.dump({"editors": ["Edna"], "reporters": reporters, "stories": stories}, file)

board = Board()
for keys, expected in [("/story 4900\rw", "must switch to Story 0 by"), ("l99\r", "50 of 50"), ("y", "╭ Stories")]:
    began = time.monotonic()
    board.press(keys, expected)
    print(f"{keys!r} took {time.monotonic() - began:.2f} s")

saved = board.quit()["stories"]
assert [n for n, story in enumerate(saved) if "running_since" in story] == [*range(1, 99), 4900]
assert saved[0]["minutes"] == 1 and saved[0]["ran_out"]
since = at(-120).replace("Z", ".000Z")
assert all(story["minutes"] == 90 and story["running_since"] == since for story in saved[1:99])

# The clock may have reached another minute while this ran.
assert saved[99]["minutes"] in (30, 29) and saved[99]["reporter"] != "Reporter 99"
