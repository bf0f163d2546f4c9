#!/usr/bin/env python3
"""A reporter leaves 20 stories, the most that are always planned for exactly, to 100 others."""
from desks import names, saved_reporter, saved_story, write_board
from terminal import Board

# Five reporters have time for a feature each, but only if none of them is given a brief.
ends = {"Zelda": 480, **{name: 480 if n < 5 else 240 for n, name in enumerate(names)}}
plan = [(60 + 5 * n, 20) for n in range(15)] + [(480, 470)] * 5
write_board(
    [saved_reporter(name, 0, end) for name, end in ends.items()],
    [saved_story("Story", due, work, "Zelda") for due, work in plan],
)

board = Board()
board.press_timed("lzel\r", "20 of 20")
board.press("y", "╭ Stories")

# Everyone has a story to themselves, since the work is still spread.
takers = {story.get("reporter") for story in board.quit()["stories"]}
assert len(takers) == 20 and not takers & {None, "Zelda"}
