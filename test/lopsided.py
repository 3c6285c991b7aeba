#!/usr/bin/env python3
"""Times the built program, $PROGRAM, on audits where one row is linked to 50,000 others.

Each limit is in edits on sheet 1 of the same audit, so that it holds on a slow machine too.
"""
import sys

from terminal import END, LEFT, REDRAW, RIGHT, read_audit, start, write_audit

ROWS = int(sys.argv[1]) if len(sys.argv) > 1 else 50_000


def purchase(n, count):
    return {"id": n, "reference": f"PO-{n}", "product": "X", "editions": "*", "releases": "*",
            "subsidiaries": "*", "count": count}


def installation(n, count):
    return {"id": n, "product": "X", "edition": "Standard", "release": "2019",
            "subsidiary": f"Site {n - 1}", "count": count}


many_rows = [installation(n, 1) for n in range(1, ROWS + 1)]
many_purchases = [purchase(n, 1) for n in range(1, ROWS + 1)]

write_audit([purchase(1, ROWS)], many_rows)
with start() as program:
    press = program.press
    edit = press("edit on sheet 1", RIGHT * 4 + "\r0\r" + REDRAW, f"Installed {ROWS - 1:,}")
    press("undo", "u" + REDRAW, f"Installed {ROWS:,}")
    keys = "2" + RIGHT * 7 + "\r60000\r" + REDRAW
    press("edit on sheet 2", keys, "of 60,000 licenses", limit=3 * edit + 1)
    assert read_audit()["purchases"][0]["count"] == 60_000
    press("the last row", "\t" + END + REDRAW, f"at Site {ROWS - 1}: 1", limit=3 * edit + 1)

# Whichever sheet has the many rows, and whether or not they're in a shortage group, nothing that
# only shows the audit may cost much more than calculating it.
for purchases, installations in [
    ([purchase(1, ROWS - 1)], many_rows),
    (many_purchases, [installation(1, ROWS)]),
]:
    write_audit(purchases, installations)
    with start() as program:
        press = program.press
        edit = press("edit the date", "t2027-01-08\r" + REDRAW, "Audit date 2027-01-08")
        for sheet in "231":
            keys = sheet + (RIGHT + LEFT) * 50 + "?"
            press(f"100 keys on sheet {sheet}", keys, "undo or redo", limit=edit + 1)
            press("close the help", "?" + REDRAW, "? keys")
        press("export", "x", "Exported", limit=2 * edit + 1)
