#!/usr/bin/env python3
"""Stops the built program, $PROGRAM, on a disk that hangs at one kind of call or another."""
import os
import sys
import time
from signal import SIGTERM

sys.path.insert(0, os.path.join(os.path.dirname(os.path.abspath(__file__)), "../test"))
from sitting import check_all, delaying, skip_without_strace, wait_until, winter_at_row_50


def gives_up(calls, first_keys):
    with winter_at_row_50(delaying(calls, 130)) as sitting:
        sitting.type(first_keys)
        time.sleep(1)
        sitting.terminate()
        time.sleep(60)
        assert sitting.stderr() == "", sitting.stderr()
        wait_until(sitting.stderr, 60)

        # strace holds on to the dying program until the delay is over, and may mention that.
        sitting.expect_end_by(SIGTERM, 140)
        said = [line for line in sitting.stderr().splitlines() if not line.startswith("strace:")]
        assert said == ["scarf: Not put away: the disk didn't finish in 75 seconds"], said
        assert sitting.saved_row() in [40, 50]


skip_without_strace()
check_all(
    [(gives_up, calls, keys) for calls in ["fsync", "pwrite64"] for keys in [b"", b"q", b"\x03", b"s\r"]]
    + [(gives_up, "renameat2", b"")]
)
