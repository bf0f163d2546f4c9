#!/usr/bin/env python3
"""A reporter leaves 20 stories, the most that are always planned for exactly, to 100 others."""
import json
import os
import time

from day import at
from terminal import Board

# Five reporters have time for a feature each, but only if none of them is given a brief.
ends = {"Zelda": 480, **{f"Reporter {n}": 480 if n < 5 else 240 for n in range(100)}}
plan = [(60 + 5 * n, 20) for n in range(15)] + [(480, 470)] * 5
os.mkdir("desk")
with open("desk/board.json", "w") as file:
    reporters = [{"name": name, "starts": at(0), "ends": at(end)} for name, end in ends.items()]
    stories = [
        {"title": "Story", "deadline": at(due), "minutes": work, "editor": "Edna", "reporter": "Zelda"}
        for due, work in plan
    ]
    json.dump({"editors": ["Edna"], "reporters": reporters, "stories": stories}, file)

board = Board()
began = time.monotonic()
board.press("lzel\r", "20 of 20")
print(f"the proposal took {time.monotonic() - began:.2f} s")
board.press("y", "╭ Stories")

# Everyone has a story to themselves, since the work is still spread.
takers = {story.get("reporter") for story in board.quit()["stories"]}
assert len(takers) == 20 and not takers & {None, "Zelda"}
