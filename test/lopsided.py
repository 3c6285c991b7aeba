#!/usr/bin/env python3
"""Times the built program, $PROGRAM, on audits where one row is linked to 50,000 others.

Each limit is in edits on sheet 1 of the same audit, so that it holds on a slow machine too.
"""
import fcntl
import json
import os
import pty
import re
import select
import struct
import subprocess
import sys
import termios
import time
from contextlib import contextmanager
from pathlib import Path

ROWS = int(sys.argv[1]) if len(sys.argv) > 1 else 50_000
LEFT, RIGHT, END = "\x1b[D", "\x1b[C", "\x1b[F"

# Otherwise only the characters that change are sent.
REDRAW = "\x0c"


def purchase(n, count):
    return {"id": n, "reference": f"PO-{n}", "product": "X", "editions": "*", "releases": "*",
            "subsidiaries": "*", "count": count}


def installation(n, count):
    return {"id": n, "product": "X", "edition": "Standard", "release": "2019",
            "subsidiary": f"Site {n - 1}", "count": count}


def words(output):
    """The program skips over a space by moving the cursor."""
    return re.sub(rb"(\x1b\[[0-9;?]*[A-Za-z]| )+", b" ", output)


@contextmanager
def opened(purchases, installations):
    """Gives a function that presses keys, and returns how long the text took to show."""
    audit = {"date": "2027-01-07", "purchases": purchases, "installations": installations}
    Path("audit.json").write_text(json.dumps(audit))
    keyboard, terminal = pty.openpty()
    fcntl.ioctl(terminal, termios.TIOCSWINSZ, struct.pack("4H", 24, 80, 0, 0))
    command = [os.environ["PROGRAM"], "audit.json"]
    program = subprocess.Popen(command, stdin=terminal, stdout=terminal)
    os.close(terminal)

    def press(step, keys, expected, limit=60):
        started, output = time.monotonic(), b""
        os.write(keyboard, keys.encode())
        while expected.encode() not in words(output):
            left = max(started + limit - time.monotonic(), 0)
            assert select.select([keyboard], [], [], left)[0], f"{step}: over {limit:.1f} s"
            output += os.read(keyboard, 65536)
        taken = time.monotonic() - started
        print(f"{step}: {taken:.2f} s")
        return taken

    try:
        press("open", "", "Audit date")
        yield press
    finally:
        program.kill()
        program.wait()


many_rows = [installation(n, 1) for n in range(1, ROWS + 1)]
many_purchases = [purchase(n, 1) for n in range(1, ROWS + 1)]

with opened([purchase(1, ROWS)], many_rows) as press:
    edit = press("edit on sheet 1", RIGHT * 4 + "\r0\r" + REDRAW, f"Installed {ROWS - 1:,}")
    press("undo", "u" + REDRAW, f"Installed {ROWS:,}")
    keys = "2" + RIGHT * 7 + "\r60000\r" + REDRAW
    press("edit on sheet 2", keys, "of 60,000 licenses", limit=3 * edit + 1)
    assert json.loads(Path("audit.json").read_bytes())["purchases"][0]["count"] == 60_000
    press("the last row", "\t" + END + REDRAW, f"at Site {ROWS - 1}: 1", limit=3 * edit + 1)

# Whichever sheet has the many rows, and whether or not they're in a shortage group, nothing that
# only shows the audit may cost much more than calculating it.
for purchases, installations in [
    ([purchase(1, ROWS - 1)], many_rows),
    (many_purchases, [installation(1, ROWS)]),
]:
    with opened(purchases, installations) as press:
        edit = press("edit the date", "t2027-01-08\r" + REDRAW, "Audit date 2027-01-08")
        for sheet in "231":
            keys = sheet + (RIGHT + LEFT) * 50 + "?"
            press(f"100 keys on sheet {sheet}", keys, "undo or redo", limit=edit + 1)
            press("close the help", "?" + REDRAW, "? keys")
        press("export", "x", "Exported", limit=2 * edit + 1)
