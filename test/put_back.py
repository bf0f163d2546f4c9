#!/usr/bin/env python3
"""A story with 5 MB of notes is cut from a desk of 5,000, and put back."""
from desks import large_desk, write_board
from terminal import Board

reporters, stories = large_desk(shifts_start=0, first_due=5)
stories[0]["notes"] = "Call the mayor.\n" + "x" * 5_000_000
write_board(reporters, stories)

board = Board()
board.press_timed("xy", "Press z")
board.press_timed("z", "mayor.")


def contents(listed):
    return sorted(
        (story["title"], story["deadline"][:16], story["minutes"], story["reporter"], story.get("notes", ""))
        for story in listed
    )


assert contents(board.quit()["stories"]) == contents(stories)
