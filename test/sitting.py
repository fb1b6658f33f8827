"""Helps the scripts to run the built program, $PROGRAM, on a terminal of its own."""
import fcntl
import os
import pty
import re
import select
import shutil
import struct
import subprocess
import sys
import tempfile
import termios
import threading
import time
import traceback
from concurrent.futures import ThreadPoolExecutor
from signal import SIGHUP, SIGQUIT, SIGTERM


class Sitting:
    """A run of the program, on a terminal that sends it SIGHUP when it's closed.

    The terminal only takes output during the methods that read it.
    """

    def __init__(self, name=None, lines=24, columns=80, folder=".", errors=None, under=[]):
        self.folder, self.errors, self.is_traced = folder, errors, bool(under)
        self.keyboard, terminal = pty.openpty()
        self.device = os.ttyname(terminal)
        fcntl.ioctl(terminal, termios.TIOCSWINSZ, struct.pack("4H", lines, columns, 0, 0))
        self.program = subprocess.Popen(
            ["setsid", "--ctty", "env", "--default-signal"]
            + under
            + [os.environ["PROGRAM"], "--seed", "7"]
            + ([name] if name else []),
            cwd=folder,
            stdin=terminal,
            stdout=terminal,
            stderr=errors or terminal,
        )
        os.close(terminal)

    def __enter__(self):
        return self

    def __exit__(self, *_):
        self.program.kill()

    def type(self, keys):
        with open(self.keyboard, "wb", closefd=False) as keyboard:
            keyboard.write(keys)

    def wait_for(self, pattern, seconds):
        """The program may move the cursor in place of writing a space, so that counts as one."""
        deadline = time.monotonic() + seconds
        drawn = b""
        while not (found := re.search(pattern, re.sub(rb"\x1b\[[\d;]+H", b" ", drawn))):
            left = max(deadline - time.monotonic(), 0)
            assert select.select([self.keyboard], [], [], left)[0], (pattern, drawn[-500:])
            drawn += os.read(self.keyboard, 65536)
        return found

    def knit_to(self, row):
        """Knits one row, which has to show within a second. Ctrl-L has the status drawn whole."""
        self.type(b".\x0c")
        self.wait_for(b"Row %d," % row, 1)

    def finish(self, keys, code=0):
        """Types the keys, and returns all that's printed until the program exits with this code."""
        threading.Thread(target=self.type, args=(keys,), daemon=True).start()
        printed = bytearray()
        try:
            while chunk := os.read(self.keyboard, 65536):
                printed += chunk
        except OSError:
            pass  # On Linux, this is how a read says that the program has closed the terminal.
        assert self.program.wait() == code, self.program.returncode
        return printed

    def terminate(self):
        """Returns the signal that the program should end by."""
        self.program.send_signal(SIGTERM)
        return SIGTERM

    def close_terminal(self):
        """Returns the signal that the program should end by."""
        os.close(self.keyboard)
        return SIGHUP

    def expect_end_by(self, signal, seconds):
        """Stet's runtime ends by sending itself the signal. Under strace, or for SIGQUIT, that isn't
        fatal at once, and on a busy machine another of its threads may take the signal first. It
        then exits with the code that a shell gives for that signal.
        """
        code = self.program.wait(seconds)
        may_be_taken = self.is_traced or signal == SIGQUIT
        assert code == -signal or may_be_taken and code == 128 + signal, code

    def set_frozen(self, is_frozen):
        terminal = os.open(self.device, os.O_RDWR | os.O_NOCTTY)
        termios.tcflow(terminal, termios.TCOOFF if is_frozen else termios.TCOON)
        os.close(terminal)

    def stderr(self):
        return os.pread(self.errors.fileno(), 65536, 0).decode()

    def saved_row(self):
        """Returns the row that a copy of winter.scarf opens at."""
        elsewhere = tempfile.mkdtemp(dir=".")
        shutil.copy(f"{self.folder}/winter.scarf", elsewhere)
        second, row = take_up("winter", folder=elsewhere)
        second.finish(b"q")
        second.close_terminal()
        return row


def take_up(name, **options):
    """Returns the sitting and its row, which has to show within five seconds."""
    sitting = Sitting(name, **options)
    return sitting, int(sitting.wait_for(rb"Row (\d+), \d+ wide, paused", 5)[1])


def delaying(calls, seconds):
    """Returns a command to run the program under, which holds it up at each of these calls."""
    inject = f"inject={calls}:delay_enter={seconds}s"
    return ["strace", "-D", "-f", "-qq", "-o", os.devnull, "-e", f"trace={calls}", "-e", inject]


def skip_without_strace():
    if not shutil.which("strace") or subprocess.run(delaying("fsync", 1) + ["true"]).returncode:
        with open(os.environ["SKIP_FILE"], "w") as reason:
            reason.write("strace isn't installed, or isn't allowed to trace")
        sys.exit(0)


def winter_at_row_50(under=[]):
    """Returns a sitting, in a folder of its own, whose file still holds row 40."""
    folder = tempfile.mkdtemp(dir=".")
    first = Sitting("winter", folder=folder)
    first.wait_for(rb"Row", 20)
    first.type(b".\x0c")
    row = int(first.wait_for(rb"Row (\d+), \d+ wide, paused", 5)[1])
    first.finish(b"." * (40 - row) + b"q")

    errors = tempfile.TemporaryFile(dir=".")
    sitting, row = take_up("winter", folder=folder, errors=errors, under=under)
    assert row == 40
    sitting.type(b"." * 10 + b"\x0c")
    sitting.wait_for(rb"Row 50,", 5)
    return sitting


def wait_until(is_done, seconds):
    deadline = time.monotonic() + seconds
    while not is_done():
        assert time.monotonic() < deadline, f"it didn't happen within {seconds} seconds"
        time.sleep(0.25)


def check_all(cases):
    """Runs the cases side by side. Each is a function and its arguments."""
    with ThreadPoolExecutor(16) as pool:
        errors = [run.exception() for run in [pool.submit(*case) for case in cases]]
    for case, error in zip(cases, errors):
        if error:
            print(*[getattr(part, "__name__", repr(part)) for part in case])
            traceback.print_exception(error)
    assert not any(errors), f"{sum(map(bool, errors))} of {len(cases)} cases failed"
