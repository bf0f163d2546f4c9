#!/usr/bin/env python3
"""A reporter with 500 stories leaves a desk that has 100 others and 5,000 stories."""
import collections
import random

from desks import names, saved_reporter, saved_story, write_board
from terminal import Board

rng = random.Random(1)
plan = [(rng.randint(200, 600), rng.randint(1, 8), rng.choice(names)) for _ in range(4500)]
plan += [(rng.randint(1, 600), rng.randint(20, 200), "Zelda") for _ in range(500)]
write_board(
    [saved_reporter(name, 0, 600) for name in names + ["Zelda"]],
    [saved_story(f"Story {n}", due, work, name) for n, (due, work, name) in enumerate(plan)],
)

board = Board()
board.press_timed("lzel\r", "too many ways")
board.press_timed("y", "╭ Stories")
board.press_timed("/story 4999\rtx\r", "4999x")

# A hand edit of a file this size is kept too.
with open("desk/board.json", "r+b") as file:
    edited = file.read() + b"by hand"
    file.write(b"by hand")
board.press("ty\r", "board-copy-1.json")
assert open("desk/board-copy-1.json", "rb").read() == edited

saved = board.quit()
assert [reporter["name"] for reporter in saved["reporters"]] == names
holders = [story.get("reporter") for story in saved["stories"]]
assert len(holders) == 5000 and holders[:4500] == [name for _, _, name in plan[:4500]]

jobs = collections.defaultdict(list)
for (due, work, _), holder in zip(plan, holders):
    jobs[holder].append((due, work))


def fits(theirs):
    total = 0
    for due, work in sorted(theirs):
        total += work
        if total > due:
            return False
    return True


takers = set(holders[4500:]) - {None}
assert takers and all(fits(jobs[name]) for name in takers)
assert jobs[None] and not any(fits(jobs[name] + [job]) for job in jobs[None] for name in names)
