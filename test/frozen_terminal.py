#!/usr/bin/env python3
"""Stops the built program, $PROGRAM, while its terminal takes no output."""
from signal import SIGHUP, SIGINT, SIGQUIT, SIGTERM

from sitting import check_all, wait_until, winter_at_row_50


def stop(signal):
    with winter_at_row_50() as sitting:
        sitting.set_frozen(True)
        sitting.program.send_signal(signal)
        wait_until(lambda: sitting.saved_row() == 50, 10)
        assert sitting.program.wait(20) == -signal
        assert sitting.stderr() == ""


def press_ctrl_c():
    with winter_at_row_50() as sitting:
        sitting.set_frozen(True)
        sitting.type(b"\x03")
        wait_until(lambda: sitting.saved_row() == 50, 10)
        sitting.set_frozen(False)
        sitting.finish(b"", 130)


check_all([(stop, signal) for signal in [SIGTERM, SIGHUP, SIGINT, SIGQUIT]] + [(press_ctrl_c,)])
