#!/usr/bin/env python3
"""Edits large audits in the built program, $PROGRAM, in which no two purchases expire on one day.

It times the edit against the same audit with no expiries, and checks each Used figure.
"""
import csv
import datetime
import fcntl
import json
import os
import pty
import random
import select
import struct
import subprocess
import termios
import time

EDITS = (71, 72, 73, 74, 75)


def make_audit(rows, products):
    rng = random.Random(17)
    first_day = datetime.date(2027, 1, 7)
    purchases = [
        {"id": n, "reference": f"PO-{n}", "product": f"Product {n % products}", "editions": "*",
         "releases": "*", "subsidiaries": "*", "count": rng.randint(1, 120),
         "expires": str(first_day + datetime.timedelta(days))}
        for n, days in enumerate(rng.sample(range(rows), rows), 1)
    ]
    installations = [
        {"id": n, "product": f"Product {n % products}", "edition": "Standard", "release": "2019",
         "subsidiary": "본사", "count": rng.randint(1, 100)}
        for n in range(1, rows + 1)
    ]
    return {"date": str(first_day), "purchases": purchases, "installations": installations}


def edit(audit):
    """Changes I1's count a few times. Returns the quickest time, and each purchase's Used."""
    with open("audit.json", "w", encoding="utf-8") as file:
        json.dump(audit, file)
    keyboard, terminal = pty.openpty()
    fcntl.ioctl(terminal, termios.TIOCSWINSZ, struct.pack("4H", 30, 120, 0, 0))
    command = [os.environ["PROGRAM"], "audit.json"]
    program = subprocess.Popen(command, stdin=terminal, stdout=terminal)
    os.close(terminal)

    def press(keys, expected):
        started, output = time.monotonic(), b""
        os.write(keyboard, keys.encode())
        while expected.encode() not in output:
            assert select.select([keyboard], [], [], 60)[0], f"{expected} didn't show"
            output += os.read(keyboard, 65536)
        return time.monotonic() - started

    try:
        press("", "Short")
        press("\x1b[C" * 4 + "?", "undo or redo")
        times = []
        for count in EDITS:
            press("?\r", "How many are installed")
            times.append(press(f"{count}\r?", "undo or redo"))
        press("?x", "Exported")
    finally:
        program.kill()
        program.wait()
        os.close(keyboard)

    with open("evidence-2027-01-07.csv", encoding="utf-8-sig", newline="") as file:
        evidence = list(csv.reader(file))
    os.remove("evidence-2027-01-07.csv")
    headings, *rows = evidence[evidence.index(["Purchases"]) + 1:]
    return min(times), {int(row[0][1:]): int(row[headings.index("Used")]) for row in rows}


def check(rows, products):
    """Returns how long an edit takes."""
    audit = make_audit(rows, products)
    seconds, used = edit(audit)
    undated = [{**row, "expires": None} for row in audit["purchases"]]
    plain_seconds, _ = edit({**audit, "purchases": undated})
    print(f"{rows} rows, {products} products: {seconds:.2f} s, or {plain_seconds:.2f} s undated")

    # Every term is *, so each purchase simply takes what's left of its product.
    audit["installations"][0]["count"] = EDITS[-1]
    left = {}
    for row in audit["installations"]:
        left[row["product"]] = left.get(row["product"], 0) + row["count"]
    for row in sorted(audit["purchases"], key=lambda row: row["expires"], reverse=True):
        assert used[row["id"]] == min(row["count"], left[row["product"]]), row
        left[row["product"]] -= used[row["id"]]

    # This leaves room for a busy machine, but not for a flow for each expiry.
    assert seconds < 4 * plain_seconds
    return seconds


assert check(5000, 200) < 1
check(2000, 1)
