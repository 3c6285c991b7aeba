#!/usr/bin/env python3
"""Imports a scan of 200,000 lines into a new audit, in the built program, $PROGRAM.

That shows its real speed, and that the limits in package.stet let it read the file.
"""
import fcntl
import json
import os
import pty
import select
import struct
import subprocess
import sys
import termios
import time
from pathlib import Path

PRODUCTS = int(sys.argv[1]) if len(sys.argv) > 1 else 200
LINES, ROWS = 200_000, PRODUCTS * 10

# Otherwise only the characters that change are sent.
REDRAW = "\x0c"

scan = "Host,Product,Edition,Release,Subsidiary\r\n" + "".join(
    f"pc{n},한컴 오피스 {n % PRODUCTS},Standard,2016 SP2,한빛 계열사 {n // PRODUCTS % 10}\r\n"
    for n in range(LINES)
)
Path("scan.csv").write_bytes(scan.encode("utf-8-sig"))
Path("KOREAN.CSV").write_bytes(scan.encode("cp949"))
Path("bad.csv").write_bytes(scan.replace("2016 SP2", "2016+").encode())

keyboard, terminal = pty.openpty()
fcntl.ioctl(terminal, termios.TIOCSWINSZ, struct.pack("4H", 24, 80, 0, 0))
program = subprocess.Popen([os.environ["PROGRAM"], "audit.json"], stdin=terminal, stdout=terminal)
os.close(terminal)


def press(step, keys, expected):
    started, output = time.monotonic(), b""
    os.write(keyboard, keys.encode())
    while expected.encode() not in output:
        assert select.select([keyboard], [], [], 60)[0], f"{step}: {expected} didn't show"
        output += os.read(keyboard, 65536)
    print(f"{step}: {time.monotonic() - started:.2f} s")


def saved_counts():
    return [row["count"] for row in json.loads(Path("audit.json").read_bytes())["installations"]]


try:
    press("open", "", "Short 0")
    press("another encoding", "iKOREAN.CSV\r", "CSV UTF-8")
    press("every line bad", "\ribad.csv\r", "problems")
    press("the last problem", "\x1b[F" + REDRAW, f"Row {LINES + 1} (Release)")
    press("preview", "\riscan.csv\r", f"Shortfall: 0 → {LINES:,}")
    assert not Path("audit.json").exists()
    press("apply", "\r", f"Short {LINES:,}")
    assert saved_counts() == [LINES // ROWS] * ROWS
    press("import again", "iscan.csv\r", "Nothing would")
    press("undo", "u" + REDRAW, "Short 0")
    assert saved_counts() == []
finally:
    program.kill()
    program.wait()
