#!/usr/bin/env python3
"""Ends the built program, $PROGRAM, while a second one is asking for the same scarf."""
import time

from sitting import Sitting, check_all, delaying, skip_without_strace, winter_at_row_50


def end_by_signal(first):
    signal = first.terminate()
    first.finish(b"", -signal)


def press_q(first):
    """If it asked, n would lose the rows."""
    assert b"Try again?" not in first.finish(b"qn")


def keeps_rows(end):
    with winter_at_row_50() as first:
        with Sitting("winter", folder=first.folder, under=delaying("flock", 1)) as second:
            time.sleep(0.5)
            end(first)
            assert first.stderr() == "", first.stderr()
            assert first.saved_row() == 50

            said = second.wait_for(rb"another program has it open|Row 50,", 10)[0]
            second.finish(b"q", 0 if said == b"Row 50," else 1)


skip_without_strace()
check_all([(keeps_rows, end_by_signal), (keeps_rows, press_q)])
