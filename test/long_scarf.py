#!/usr/bin/env python3
"""Has the built program, $PROGRAM, knit a long scarf, save it and repeat it, and checks the counts."""
import os
import re
import sys

from sitting import Sitting

rows = int(sys.argv[1]) if len(sys.argv) > 1 else 10_000


def knit_and_save(picking_keys):
    """Knits row by row, picks a stretch with these keys, saves it and quits."""
    with Sitting() as sitting:
        sitting.wait_for(rb"Ada", 20)
        sitting.finish(b"." * rows + b"s" + picking_keys + b"\rqn")


to_first_row = b"]" * (rows // 500 + 2)
knit_and_save(to_first_row)

# The knitters may have done a few rows by themselves before the first key paused them.
(name,) = [name for name in os.listdir() if name.startswith("scarf-")]
last = int(re.fullmatch(r"scarf-1-(\d+)\.txt", name)[1])
assert last >= rows, name

with open(name) as file:
    text = file.read()
counts = re.findall(r"^Row (\d+) .* \[uses (\d+), leaves (\d+)\]$", text, re.MULTILINE)
assert [int(number) for number, _, _ in counts] == list(range(1, last + 1))

on_needle = re.search(r"Cast on (\d+)", text)[1]
for number, uses, leaves in counts:
    assert uses == on_needle, f"row {number} uses {uses} of {on_needle}"
    on_needle = leaves
assert text.endswith(f"Bind off {on_needle} stitches.\n")

# The same seed knits the same scarf. Repeat as much of it as can be, as many times as can be.
cast_on = counts[0][1]
end = max(int(number) for number, _, leaves in counts[1::2] if leaves == cast_on)
assert end > rows * 0.9, end
jumps, steps = divmod(end - 1, 500)
knit_and_save(to_first_row + b"m" + b"[" * jumps + b"\x1b[A" * steps + b">" * 98)

with open(f"scarf-1-{end}-x99.txt") as file:
    repeated = file.read()
assert repeated.splitlines()[-end - 3:] == [
    f"Cast on {cast_on} stitches.",
    *re.findall(r"^Row .*", text, re.MULTILINE)[:end],
    f"Repeat rows 1 to {end} until you have knitted them 99 times ({end * 99:,} rows in all).",
    f"Bind off {cast_on} stitches.",
]
