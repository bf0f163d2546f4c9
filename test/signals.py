#!/usr/bin/env python3
"""Stops the board while a story's notes are open in a real editor."""
import glob
import os
from signal import SIGHUP, SIGTERM

from terminal import Board, saved_board


def open_notes(script):
    """Opens the notes in an editor that runs these commands, in which $0 is the draft."""
    board = Board(EDITOR=f"exec sh -c '{script}'")
    board.press("o", "editing")
    return board


def saves(text):
    return f'echo {text} > "$0"; echo editing; exec sleep 20'


def notes_at_end(board, signal):
    board.wait_for_end(-signal)
    return saved_board()["stories"][0]["notes"]


def drafts():
    return [open(name).read() for name in glob.glob("*.md")]


board = Board()
board.press("EEdna\rnFire\r+2h\r1\r\r", "no one can")
board.quit()

# The signal goes to the board alone, or to the editor too.
for signal in (SIGTERM, SIGHUP):
    for send in (os.kill, os.killpg):
        text = f"{send.__name__} {signal.name}"
        board = open_notes(saves(text))
        send(board.program.pid, signal)
        assert notes_at_end(board, signal) == f"{text}\n" and not drafts()

# The terminal's window is closed.
board = open_notes(saves("closed"))
os.close(board.keyboard)
assert notes_at_end(board, SIGHUP) == "closed\n" and not drafts()

# The editor ends first, and the signal reaches the board a moment later.
board = open_notes('echo lagged > "$0"; echo editing; (sleep 0.05; kill $PPID) & exit 1')
assert notes_at_end(board, SIGTERM) == "lagged\n" and not drafts()

# The editor won't stop.
board = open_notes(f'trap "" HUP; {saves("stubborn")}')
board.program.terminate()
assert notes_at_end(board, SIGTERM) == "stubborn\n" and not drafts()

# Nothing has been saved in the editor.
board = open_notes("echo editing; exec sleep 20")
board.program.terminate()
assert notes_at_end(board, SIGTERM) == "stubborn\n" and not drafts()

# An edit that was rejected, as by vim's :cq, isn't revived by a later signal.
board = Board(EDITOR="""sh -c 'echo rejected > "$0"; exit 1'""")
board.press("o", "What you wrote is in")
board.program.terminate()
assert notes_at_end(board, SIGTERM) == "stubborn\n" and drafts() == ["rejected\n"]
os.remove(*glob.glob("*.md"))

# The board can't be saved, so it's printed with the new notes, and their draft stays.
board = open_notes(saves("unsaved"))
os.rename("desk", "moved")
open("desk", "w").close()  # With a file in its place, the folder can't be made again.
board.program.terminate()
assert b'"unsaved\\n"' in board.wait_for_end(-SIGTERM) and drafts() == ["unsaved\n"]
