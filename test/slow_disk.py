#!/usr/bin/env python3
"""Stops the built program, $PROGRAM, on a disk that takes seconds for each sync."""
import os
from signal import SIGHUP, SIGTERM

from sitting import check_all, delaying, skip_without_strace, winter_at_row_50


def terminate(sitting):
    sitting.program.send_signal(SIGTERM)
    return SIGTERM


def close(sitting):
    os.close(sitting.keyboard)
    return SIGHUP


def keeps_rows(stop, seconds):
    with winter_at_row_50(delaying("fsync,fdatasync", seconds)) as sitting:
        signal = stop(sitting)
        sitting.expect_end_by(signal, 20)
        assert sitting.stderr() == "", sitting.stderr()
        assert os.listdir(sitting.folder) == ["winter.scarf"] and sitting.saved_row() == 50


skip_without_strace()
check_all([(keeps_rows, stop, seconds) for stop in [terminate, close] for seconds in [3, 2]])
