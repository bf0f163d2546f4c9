#!/usr/bin/env python3
"""A reporter with 500 stories leaves a desk that has 100 others and 5,000 stories."""
import collections
import json
import os
import random
import time

from day import at
from terminal import Board

rng = random.Random(1)
names = [f"Reporter {n}" for n in range(100)]
plan = [(rng.randint(200, 600), rng.randint(1, 8), rng.choice(names)) for _ in range(4500)]
plan += [(rng.randint(1, 600), rng.randint(20, 200), "Zelda") for _ in range(500)]
os.mkdir("desk")
with open("desk/board.json", "w") as file:
    reporters = [{"name": name, "starts": at(0), "ends": at(600)} for name in names + ["Zelda"]]
    stories = [
        {"title": f"Story {n}", "deadline": at(due), "minutes": work, "editor": "Edna", "reporter": name}
        for n, (due, work, name) in enumerate(plan)
    ]
    json.dump({"editors": ["Edna"], "reporters": reporters, "stories": stories}, file)

board = Board()
for keys, expected in [("lzel\r", "too many ways"), ("y", "╭ Stories"), ("/story 4999\rtx\r", "4999x")]:
    began = time.monotonic()
    board.press(keys, expected)
    print(f"{keys!r} took {time.monotonic() - began:.2f} s")

# A hand edit of a file this size is kept too.
with open("desk/board.json", "r+b") as file:
    edited = file.read() + b"by hand"
    file.write(b"by hand")
board.press("ty\r", "board-copy-1.json")
assert open("desk/board-copy-1.json", "rb").read() == edited

saved = board.quit()
assert [reporter["name"] for reporter in saved["reporters"]] == names
holders = [story.get("reporter") for story in saved["stories"]]
assert len(holders) == 5000 and holders[:4500] == [name for _, _, name in plan[:4500]]

jobs = collections.defaultdict(list)
for (due, work, _), holder in zip(plan, holders):
    jobs[holder].append((due, work))


def fits(theirs):
    total = 0
    for due, work in sorted(theirs):
        total += work
        if total > due:
            return False
    return True


takers = set(holders[4500:]) - {None}
assert takers and all(fits(jobs[name]) for name in takers)
assert jobs[None] and not any(fits(jobs[name] + [job]) for job in jobs[None] for name in names)
