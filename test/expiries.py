#!/usr/bin/env python3
"""Edits large audits in the built program, $PROGRAM, in which no two purchases expire on one day.

It times the edit against the same audit with no expiries, and checks each Used figure.
"""
import datetime
import random

from terminal import RIGHT, start, take_evidence, write_audit

EDITS = (71, 72, 73, 74, 75)


def make_rows(rows, products):
    rng = random.Random(17)
    first_day = datetime.date(2027, 1, 7)
    purchases = [
        {"id": n, "reference": f"PO-{n}", "product": f"Product {n % products}", "editions": "*",
         "releases": "*", "subsidiaries": "*", "count": rng.randint(1, 120),
         "expires": str(first_day + datetime.timedelta(days))}
        for n, days in enumerate(rng.sample(range(rows), rows), 1)
    ]
    installations = [
        {"id": n, "product": f"Product {n % products}", "edition": "Standard", "release": "2019",
         "subsidiary": "본사", "count": rng.randint(1, 100)}
        for n in range(1, rows + 1)
    ]
    return purchases, installations


def edit(purchases, installations):
    """Changes I1's count a few times. Returns the quickest time, and each purchase's Used."""
    write_audit(purchases, installations)
    with start(size=(120, 30), shows="Short") as program:
        program.press("go to the count", RIGHT * 4 + "?", "undo or redo")
        times = []
        for count in EDITS:
            program.press("open the cell", "?\r", "How many are installed")
            times.append(program.press("edit", f"{count}\r?", "undo or redo"))
        program.press("export", "?x", "Exported")

    evidence = take_evidence()
    headings, *rows = evidence[evidence.index(["Purchases"]) + 1:]
    return min(times), {int(row[0][1:]): int(row[headings.index("Used")]) for row in rows}


def check(rows, products):
    """Returns how long an edit takes."""
    purchases, installations = make_rows(rows, products)
    seconds, used = edit(purchases, installations)
    undated = [{**row, "expires": None} for row in purchases]
    plain_seconds, _ = edit(undated, installations)
    print(f"{rows} rows, {products} products: {seconds:.2f} s, or {plain_seconds:.2f} s undated")

    # Every term is *, so each purchase simply takes what's left of its product.
    installations[0]["count"] = EDITS[-1]
    left = {}
    for row in installations:
        left[row["product"]] = left.get(row["product"], 0) + row["count"]
    for row in sorted(purchases, key=lambda row: row["expires"], reverse=True):
        assert used[row["id"]] == min(row["count"], left[row["product"]]), row
        left[row["product"]] -= used[row["id"]]

    # This leaves room for a busy machine, but not for a flow for each expiry.
    assert seconds < 4 * plain_seconds
    return seconds


assert check(5000, 200) < 1
check(2000, 1)
