#!/usr/bin/env python3
"""Suspends the built program, $PROGRAM, under a real shell, and brings it back."""
from sitting import winter_at_row_50

# This has job control, and types fg after Enter. It exits as the program does.
SHELL = ["sh", "-m", "-c", '"$@"; echo "in the shell"; read line; fg', "sh"]

with winter_at_row_50(SHELL) as sitting:
    sitting.type(b"\x1a")
    sitting.wait_for(rb"(?s)\x1b\[\?1049l.*in the shell", 10)
    assert sitting.saved_row() == 50

    sitting.type(b"\r")
    sitting.wait_for(rb"(?s)\x1b\[\?1049h.*Row 50, \d+ wide, paused", 10)
    sitting.finish(b".q")
    assert sitting.saved_row() == 51
