#!/usr/bin/env python3
"""A story with 5 MB of notes is cut from a desk of 5,000, and put back."""
import json
import os
import time

from day import at
from terminal import Board

names = [f"Reporter {n}" for n in range(100)]
stories = [
    {"title": f"Story {n}", "deadline": at(n + 5), "minutes": 5, "editor": "Edna", "reporter": names[n % 100]}
    for n in range(5000)
]
stories[0]["notes"] = "Call the mayor.\n" + "x" * 5_000_000
os.mkdir("desk")
with open("desk/board.json", "w") as file:
    reporters = [{"name": name, "starts": at(0), "ends": at(6000)} for name in names]
    json.dump({"editors": ["Edna"], "reporters": reporters, "stories": stories}, file)

board = Board()
for keys, expected in [("xy", "Press z"), ("z", "mayor.")]:
    began = time.monotonic()
    board.press(keys, expected)
    print(f"{keys!r} took {time.monotonic() - began:.2f} s")


def contents(listed):
    return sorted(
        (story["title"], story["deadline"][:16], story["minutes"], story["reporter"], story.get("notes", ""))
        for story in listed
    )


assert contents(board.quit()["stories"]) == contents(stories)
