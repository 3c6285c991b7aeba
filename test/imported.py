#!/usr/bin/env python3
"""Imports a scan of 200,000 lines into a new audit, in the built program, $PROGRAM.

That shows its real speed, and that the limits in package.stet let it read the file.
"""
import sys
from pathlib import Path

from terminal import END, REDRAW, read_audit, start

PRODUCTS = int(sys.argv[1]) if len(sys.argv) > 1 else 200
LINES, ROWS = 200_000, PRODUCTS * 10

scan = "Host,Product,Edition,Release,Subsidiary\r\n" + "".join(
    f"pc{n},한컴 오피스 {n % PRODUCTS},Standard,2016 SP2,한빛 계열사 {n // PRODUCTS % 10}\r\n"
    for n in range(LINES)
)
Path("scan.csv").write_bytes(scan.encode("utf-8-sig"))
Path("KOREAN.CSV").write_bytes(scan.encode("cp949"))
Path("bad.csv").write_bytes(scan.replace("2016 SP2", "2016+").encode())


def saved_counts():
    return [row["count"] for row in read_audit()["installations"]]


with start(shows="Short 0") as program:
    program.press("another encoding", "iKOREAN.CSV\r", "CSV UTF-8")
    program.press("every line bad", "\ribad.csv\r", "problems")
    program.press("the last problem", END + REDRAW, f"Row {LINES + 1} (Release)")
    program.press("preview", "\riscan.csv\r", f"Shortfall: 0 → {LINES:,}")
    assert not Path("audit.json").exists()
    program.press("apply", "\r", f"Short {LINES:,}")
    assert saved_counts() == [LINES // ROWS] * ROWS
    program.press("import again", "iscan.csv\r", "Nothing would")
    program.press("undo", "u" + REDRAW, "Short 0")
    assert saved_counts() == []
