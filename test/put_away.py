#!/usr/bin/env python3
"""Has the built program, $PROGRAM, put away a scarf of 150,000 rows, on a real disk and terminal."""
import os
import shutil
import signal
import subprocess
import time

from sitting import Sitting, take_up

ROWS = 150_000


def expect_in_use(name):
    second = subprocess.run([os.environ["PROGRAM"], name], capture_output=True, text=True)
    assert second.returncode == 1 and "another program has it open" in second.stderr, second


def contents(name):
    with open(name, "rb") as file:
        return file.read()


# On a tiny terminal the time goes into knitting, and not into drawing.
sitting = Sitting("winter", 1, 30)
sitting.wait_for(rb"\x1b", 20)
sitting.finish(b"." * ROWS + b"q")

# The keys keep working while the scarf is put away by itself, and that outlasts a kill.
sitting, first_row = take_up("winter")
assert first_row >= ROWS
expect_in_use("winter")
row, version, deadline = first_row, os.stat("winter.scarf").st_ino, time.monotonic() + 30
while os.stat("winter.scarf").st_ino == version:
    assert time.monotonic() < deadline, "it wasn't put away"
    row += 1
    sitting.knit_to(row)
    time.sleep(0.05)
expect_in_use("winter")
sitting.program.kill()
sitting.program.wait()

sitting, saved_row = take_up("winter")
assert first_row < saved_row <= row
row = saved_row + 1
sitting.knit_to(row)
sitting.close_terminal()
assert sitting.program.wait(20) == -signal.SIGHUP

sitting, saved_row = take_up("winter")
assert saved_row == row
sitting.knit_to(row + 1)
shutil.copyfile(__file__, "winter.scarf")
assert b"winter-2.scarf" in sitting.finish(b"q")
assert contents("winter.scarf") == contents(__file__)

before = os.stat("winter-2.scarf")
sitting, saved_row = take_up("winter-2")
assert saved_row == row + 1
sitting.finish(b"q")
after = os.stat("winter-2.scarf")
assert (after.st_ino, after.st_mtime_ns) == (before.st_ino, before.st_mtime_ns)
