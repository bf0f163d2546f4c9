#!/usr/bin/env python3
"""Opens a story's notes in real editors: one that works, one that fails, and none."""
import glob

from desks import saved_reporter, saved_story, write_board
from terminal import Board


def notes_after(keys, expected, **settings):
    board = Board(**settings)
    board.press(keys, expected)
    return board.quit()["stories"][0]["notes"]


assert notes_after("EEdna\rnFire\r+2h\r1\r\ro", "set VISUAL or EDITOR") == ""
assert notes_after("o", "Notes: Pier 4", EDITOR="echo Pier 4 >>") == "Pier 4\n"
assert notes_after("\r", "Notes: Pier 9", EDITOR="sed -i.old s/4/9/") == "Pier 9\n"
assert notes_after("o", "--wait).", EDITOR="true") == "Pier 9\n"
assert notes_after("o", "as they were", EDITOR="false") == "Pier 9\n"

fails_late = """sh -c 'echo draft > "$0"; exit 1'"""
assert notes_after("o", "What you wrote is in", EDITOR=fails_late) == "Pier 9\n"
assert [open(name).read() for name in glob.glob("*.md") + glob.glob(".*.md")] == ["draft\n"]

latin_1 = r"printf 'Ask Jos\351 Mu\361oz' >"
assert notes_after("o", "UTF-8.", EDITOR=latin_1) == "Ask Jos\ufffd Mu\ufffdoz"

# VISUAL is preferred to EDITOR, unless it's empty.
for visual, line in [("echo first >>", "first"), ("", "second")]:
    write_board([saved_reporter(name, -120, 360) for name in ("Ann", "Bo")], [saved_story("Budget", 120, 120, "Ann")])
    assert notes_after("o", f"Notes: {line}", VISUAL=visual, EDITOR="echo second >>") == f"{line}\n"
