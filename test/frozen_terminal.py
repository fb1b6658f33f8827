#!/usr/bin/env python3
"""Ends the built program, $PROGRAM, in every way, while its terminal takes no output."""
import os
import time
from signal import SIGCONT, SIGHUP, SIGINT, SIGQUIT, SIGSTOP, SIGTERM

from sitting import check_all, wait_until, winter_at_row_50


# Each of these leaves the program with a terminal that takes nothing, and returns its newest row.
def frozen_at_rest(sitting):
    sitting.set_frozen(True)
    return 50


def frozen_with_rows_to_draw(sitting):
    sitting.set_frozen(True)
    for _ in range(3):
        sitting.type(b".")
        time.sleep(0.3)
    return 53


def hung_halfway_through_a_frame(sitting):
    """Nothing reads the terminal, and these frames are more than it holds."""
    for _ in range(30):
        sitting.type(b".")
        time.sleep(0.03)
    return 80


def frozen_while_stopped(sitting):
    """The program sets the screen up again when it goes on."""
    sitting.program.send_signal(SIGSTOP)
    os.waitid(os.P_PID, sitting.program.pid, os.WSTOPPED)
    sitting.set_frozen(True)
    sitting.program.send_signal(SIGCONT)
    time.sleep(0.3)
    return 50


def frozen_before_ctrl_z(sitting):
    sitting.set_frozen(True)
    sitting.type(b"\x1a")
    time.sleep(0.3)
    return 50


def stop(freeze, signal, first_keys=b""):
    with winter_at_row_50() as sitting:
        row = freeze(sitting)
        sitting.type(first_keys)
        time.sleep(0.3)
        sitting.program.send_signal(signal)
        wait_until(lambda: sitting.saved_row() == row, 10)
        sitting.expect_end_by(signal, 20)
        assert sitting.stderr() == ""


def leave(freeze, key, code):
    with winter_at_row_50() as sitting:
        row = freeze(sitting)
        sitting.type(key)
        wait_until(lambda: sitting.saved_row() == row, 10)
        sitting.set_frozen(False)
        assert b"\x1b[?1049l" in sitting.finish(b"", code)
        assert sitting.stderr() == ""


def close(freeze):
    with winter_at_row_50() as sitting:
        row = freeze(sitting)
        sitting.close_terminal()
        sitting.expect_end_by(SIGHUP, 10)
        assert sitting.saved_row() == row and sitting.stderr() == ""


def stop_when_it_cant_be_put_away(freeze):
    with winter_at_row_50() as sitting:
        os.remove(f"{sitting.folder}/winter.scarf")
        os.rmdir(sitting.folder)
        freeze(sitting)
        sitting.terminate()
        sitting.expect_end_by(SIGTERM, 20)
        assert sitting.stderr() == "scarf: Not put away: no such file or folder\n"


cases = [(stop, frozen_before_ctrl_z, SIGTERM)]
for freeze in [
    frozen_at_rest,
    frozen_with_rows_to_draw,
    hung_halfway_through_a_frame,
    frozen_while_stopped,
]:
    cases += [(stop, freeze, signal) for signal in [SIGTERM, SIGHUP, SIGINT, SIGQUIT]]
    cases += [(stop, freeze, SIGTERM, key) for key in [b"q", b"\x03"]]
    cases += [(leave, freeze, b"q", 0), (leave, freeze, b"\x03", 130)]
    cases += [(close, freeze), (stop_when_it_cant_be_put_away, freeze)]

check_all(cases)
