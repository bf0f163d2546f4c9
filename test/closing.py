#!/usr/bin/env python3
"""Closes the board's terminal after its file was emptied, or its folder removed."""
import os
import shutil
from signal import SIGHUP

from terminal import Board


def close_after(title, mishap):
    """Adds a story, and returns the titles that the next start has."""
    board = Board()
    board.press(f"n{title}\r+2h\r1\r\rx", "Cut or filed?")
    mishap()
    os.close(board.keyboard)
    board.wait_for_end(-SIGHUP)
    return [story["title"] for story in Board().quit()["stories"]]


board = Board()
board.press("EEdna\r", "Edna")
board.quit()

assert close_after("Budget", lambda: os.truncate("desk/board.json", 0)) == ["Budget"]
assert os.path.getsize("desk/board-copy-1.json") == 0

assert close_after("Fire", lambda: shutil.rmtree("desk")) == ["Budget", "Fire"]
assert os.listdir("desk") == ["board.json"]
