#!/usr/bin/env python3
"""Opens a large audit in the built program, $PROGRAM, edits it, and checks the evidence.

Every row is for one product, and each purchase permits its own release and all older ones. So
half of all the pairs of rows are allowed, and they form one shortage group.
"""
import csv
import fcntl
import json
import os
import pty
import select
import struct
import subprocess
import sys
import termios
import time

ROWS = int(sys.argv[1]) if len(sys.argv) > 1 else 2000
MOST = 1_000_000_000

# The oldest installations come first, where a greedy choice would give them the newest licenses.
purchases = [
    {"id": n, "reference": f"PO-{n}", "product": "DB", "editions": "*",
     "releases": f"..{ROWS + 1 - n}", "subsidiaries": "본사, 모바일", "count": MOST - 1}
    for n in range(1, ROWS + 1)
]
installations = [
    {"id": n, "product": "DB", "edition": "Std", "release": str(n), "subsidiary": "본사",
     "count": MOST}
    for n in range(1, ROWS + 1)
]
pins = [{"purchase": 1, "installation": 1, "count": 1}]
with open("audit.json", "w", encoding="utf-8") as file:
    audit = {"date": "2027-01-07", "purchases": purchases, "installations": installations}
    json.dump({**audit, "pins": pins}, file)

keyboard, terminal = pty.openpty()
fcntl.ioctl(terminal, termios.TIOCSWINSZ, struct.pack("4H", 30, 120, 0, 0))
program = subprocess.Popen([os.environ["PROGRAM"], "audit.json"], stdin=terminal, stdout=terminal)
os.close(terminal)


def press(step, keys, expected):
    started, output = time.monotonic(), b""
    os.write(keyboard, keys.encode())
    while expected.encode() not in output:
        assert select.select([keyboard], [], [], 60)[0], f"{step}: {expected} didn't show"
        output += os.read(keyboard, 65536)
    print(f"{step}: {time.monotonic() - started:.2f} s")


try:
    press("open", "", f"Short {ROWS:,}")
    press("move ten times", "\x1b[B" * 6 + "\x1b[C" * 4 + "\r", "How many are installed")
    press("edit and export", f"{MOST - 1}\rx", "Exported")
    press("sort", "S?", "undo or redo")
    press("allocation sheet", "?3", "Pinned")
    os.write(keyboard, b"q")
    try:
        while os.read(keyboard, 65536):
            pass
    except OSError:
        pass  # On Linux, this is how a read says that the program has closed the terminal.
    assert program.wait(60) == 0
finally:
    program.kill()

with open("evidence-2027-01-07.csv", encoding="utf-8-sig", newline="") as file:
    evidence = list(csv.reader(file))
assert ["Short", str(ROWS - 1)] in evidence[:7], evidence[:7]
assert ["Covered", str(ROWS * (MOST - 1))] in evidence[:7], evidence[:7]

# Check the allocation as its reader would, from the evidence alone.
start = evidence.index(["Allocation"]) + 2
used, covered = {}, {}
for installation, _, purchase, _, licenses, *_ in evidence[start:evidence.index([], start)]:
    assert int(installation[1:]) <= ROWS + 1 - int(purchase[1:])
    used[purchase] = used.get(purchase, 0) + int(licenses)
    covered[installation] = covered.get(installation, 0) + int(licenses)
assert list(used.values()) == [MOST - 1] * ROWS
assert max(covered.values()) <= MOST and covered["I7"] <= MOST - 1

with open("audit.json", encoding="utf-8") as file:
    assert json.load(file)["installations"][-1]["id"] == 7
