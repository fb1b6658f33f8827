#!/usr/bin/env python3
"""Has the built program, $PROGRAM, refuse a link and a named pipe, without waiting on either."""
import os
import subprocess

from sitting import Sitting

sitting = Sitting("sound")
sitting.wait_for(rb"Row", 20)
sitting.finish(b"q")
os.symlink("sound.scarf", "link.scarf")
os.mkfifo("pipe.scarf")

for name in ["link", "pipe"]:
    run = subprocess.run([os.environ["PROGRAM"], name], capture_output=True, text=True, timeout=20)
    assert (run.returncode, run.stderr) == (1, f"scarf: {name}.scarf: it isn't a scarf\n"), run
