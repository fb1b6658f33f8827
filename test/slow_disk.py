#!/usr/bin/env python3
"""Stops the built program, $PROGRAM, on a disk that takes seconds for each sync."""
import os

from sitting import Sitting, check_all, delaying, skip_without_strace, winter_at_row_50


def keeps_rows(stop, seconds):
    with winter_at_row_50(delaying("fsync,fdatasync", seconds)) as sitting:
        signal = stop(sitting)
        sitting.expect_end_by(signal, 20)
        assert sitting.stderr() == "", sitting.stderr()
        assert os.listdir(sitting.folder) == ["winter.scarf"] and sitting.saved_row() == 50


skip_without_strace()
stops = [Sitting.terminate, Sitting.close_terminal]
check_all([(keeps_rows, stop, seconds) for stop in stops for seconds in [3, 2]])
