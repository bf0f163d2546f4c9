"""Runs the built program, $PROGRAM, on a pseudo-terminal."""
import contextlib
import fcntl
import json
import os
import pty
import select
import struct
import subprocess
import termios
import time


@contextlib.contextmanager
def timed(what):
    began = time.monotonic()
    yield
    print(f"{what} took {time.monotonic() - began:.2f} s")


class Board:
    def __init__(self, showing="News desk", **settings):
        self.keyboard, terminal = pty.openpty()
        fcntl.ioctl(terminal, termios.TIOCSWINSZ, struct.pack("4H", 24, 100, 0, 0))
        inherited = {k: v for k, v in os.environ.items() if k not in ("VISUAL", "EDITOR")}
        self.program = subprocess.Popen(
            [os.environ["PROGRAM"]],
            stdin=terminal,
            stdout=terminal,
            env={**inherited, "TMPDIR": os.getcwd(), **settings},
            start_new_session=True,
            preexec_fn=lambda: fcntl.ioctl(0, termios.TIOCSCTTY, 0),
        )
        os.close(terminal)
        self.press("", showing)

    def press(self, keys, expected):
        """Types the keys, and waits for the program to draw the text."""
        os.write(self.keyboard, keys.encode())
        output, limit = b"", time.monotonic() + 30
        while expected.encode() not in output:
            if not select.select([self.keyboard], [], [], max(0, limit - time.monotonic()))[0]:
                self.program.kill()
                raise AssertionError(f"it didn't show {expected!r}, but {output[-3000:]!r}")
            output += os.read(self.keyboard, 65536)

    def press_timed(self, keys, expected):
        with timed(repr(keys)):
            self.press(keys, expected)

    def quit(self):
        """Quits, and returns what was saved."""
        os.write(self.keyboard, b"q")
        self.wait_for_end(0)
        return saved_board()

    def wait_for_end(self, status):
        """Waits for the program to end with this status, and returns the last that it printed."""
        output = b""
        try:
            while chunk := os.read(self.keyboard, 65536):
                output += chunk
        except OSError:
            pass  # On Linux, this is how a read says that the terminal has been closed.

        assert self.program.wait(30) == status, output[-3000:]
        return output


def saved_board():
    with open("desk/board.json") as file:
        return json.load(file)
