#!/usr/bin/env python3
"""Has the built program, $PROGRAM, put away a scarf of 150,000 rows, on a real disk and terminal."""
import fcntl
import os
import pty
import re
import select
import shutil
import signal
import struct
import subprocess
import termios
import threading
import time

ROWS = 150_000


class Sitting:
    """A run of the program, on a terminal that sends it SIGHUP when it's closed."""

    def __init__(self, name, lines=24, columns=80):
        self.keyboard, terminal = pty.openpty()
        fcntl.ioctl(terminal, termios.TIOCSWINSZ, struct.pack("4H", lines, columns, 0, 0))
        self.program = subprocess.Popen(
            [os.environ["PROGRAM"], name, "--seed", "7"],
            stdin=terminal,
            stdout=terminal,
            stderr=terminal,
            start_new_session=True,
            preexec_fn=lambda: fcntl.ioctl(0, termios.TIOCSCTTY, 0),
        )
        os.close(terminal)

    def type(self, keys):
        with open(self.keyboard, "wb", closefd=False) as keyboard:
            keyboard.write(keys)

    def wait_for(self, pattern, seconds):
        """The program may move the cursor in place of writing a space, so that counts as one."""
        deadline = time.monotonic() + seconds
        drawn = b""
        while not (found := re.search(pattern, re.sub(rb"\x1b\[[\d;]+H", b" ", drawn))):
            left = max(deadline - time.monotonic(), 0)
            assert select.select([self.keyboard], [], [], left)[0], (pattern, drawn[-500:])
            drawn += os.read(self.keyboard, 65536)
        return found

    def knit_to(self, row):
        """Knits one row, which has to show within a second. Ctrl-L has the status drawn whole."""
        self.type(b".\x0c")
        self.wait_for(b"Row %d," % row, 1)

    def finish(self, keys):
        """Types the keys, and returns all that's printed until the program exits with 0."""
        threading.Thread(target=self.type, args=(keys,), daemon=True).start()
        printed = bytearray()
        try:
            while chunk := os.read(self.keyboard, 65536):
                printed += chunk
        except OSError:
            pass  # On Linux, this is how a read says that the program has closed the terminal.
        assert self.program.wait() == 0
        return printed


def take_up(name):
    """Returns the sitting and its row, which has to show within five seconds."""
    sitting = Sitting(name)
    return sitting, int(sitting.wait_for(rb"Row (\d+), \d+ wide, paused", 5)[1])


def expect_in_use(name):
    second = subprocess.run([os.environ["PROGRAM"], name], capture_output=True, text=True)
    assert second.returncode == 1 and "another program has it open" in second.stderr, second


def contents(name):
    with open(name, "rb") as file:
        return file.read()


# On a tiny terminal the time goes into knitting, and not into drawing.
sitting = Sitting("winter", 1, 30)
sitting.wait_for(rb"\x1b", 20)
sitting.finish(b"." * ROWS + b"q")

# The keys keep working while the scarf is put away by itself, and that outlasts a kill.
sitting, first_row = take_up("winter")
assert first_row >= ROWS
expect_in_use("winter")
row, version, deadline = first_row, os.stat("winter.scarf").st_ino, time.monotonic() + 30
while os.stat("winter.scarf").st_ino == version:
    assert time.monotonic() < deadline, "it wasn't put away"
    row += 1
    sitting.knit_to(row)
    time.sleep(0.05)
expect_in_use("winter")
sitting.program.kill()
sitting.program.wait()

sitting, saved_row = take_up("winter")
assert first_row < saved_row <= row
row = saved_row + 1
sitting.knit_to(row)
os.close(sitting.keyboard)
assert sitting.program.wait(20) == -signal.SIGHUP

sitting, saved_row = take_up("winter")
assert saved_row == row
sitting.knit_to(row + 1)
shutil.copyfile(__file__, "winter.scarf")
assert b"winter-2.scarf" in sitting.finish(b"q")
assert contents("winter.scarf") == contents(__file__)

before = os.stat("winter-2.scarf")
sitting, saved_row = take_up("winter-2")
assert saved_row == row + 1
sitting.finish(b"q")
after = os.stat("winter-2.scarf")
assert (after.st_ino, after.st_mtime_ns) == (before.st_ino, before.st_mtime_ns)
