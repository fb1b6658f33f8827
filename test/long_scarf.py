#!/usr/bin/env python3
"""Has the built program, $PROGRAM, knit a long scarf and save all of it, and checks the counts."""
import fcntl
import os
import pty
import re
import struct
import subprocess
import sys
import termios
import threading

rows = int(sys.argv[1]) if len(sys.argv) > 1 else 10_000

keyboard, terminal = pty.openpty()
fcntl.ioctl(terminal, termios.TIOCSWINSZ, struct.pack("4H", 24, 80, 0, 0))
program = subprocess.Popen([os.environ["PROGRAM"], "--seed", "7"], stdin=terminal, stdout=terminal)
os.close(terminal)

screen = b""
while b"Ada" not in screen:
    screen += os.read(keyboard, 4096)


def type_keys():
    """Knits row by row, picks everything back to the first row, saves it and quits."""
    with open(keyboard, "wb", closefd=False) as keys:
        keys.write(b"." * rows + b"s" + b"]" * (rows // 500 + 2) + b"\rqn")


threading.Thread(target=type_keys, daemon=True).start()
try:
    while os.read(keyboard, 65536):
        pass
except OSError:
    pass  # On Linux, this is how a read says that the program has closed the terminal.

assert program.wait() == 0

# The knitters may have done a few rows by themselves before the first key paused them.
(name,) = [name for name in os.listdir() if name.startswith("scarf-")]
last = int(re.fullmatch(r"scarf-1-(\d+)\.txt", name)[1])
assert last >= rows, name

with open(name) as file:
    text = file.read()
counts = re.findall(r"^Row (\d+) .* \[uses (\d+), leaves (\d+)\]$", text, re.MULTILINE)
assert [int(number) for number, _, _ in counts] == list(range(1, last + 1))

on_needle = re.search(r"Cast on (\d+)", text)[1]
for number, uses, leaves in counts:
    assert uses == on_needle, f"row {number} uses {uses} of {on_needle}"
    on_needle = leaves
assert text.endswith(f"Bind off {on_needle} stitches.\n")
