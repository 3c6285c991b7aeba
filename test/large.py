#!/usr/bin/env python3
"""Opens a large audit in the built program, $PROGRAM, edits it, and checks the evidence.

Every row is for one product, and each purchase permits its own release and all older ones. So
half of all the pairs of rows are allowed, and they form one shortage group.
"""
import sys

from terminal import DOWN, RIGHT, read_audit, start, take_evidence, write_audit

ROWS = int(sys.argv[1]) if len(sys.argv) > 1 else 2000
MOST = 1_000_000_000

# The oldest installations come first, where a greedy choice would give them the newest licenses.
purchases = [
    {"id": n, "reference": f"PO-{n}", "product": "DB", "editions": "*",
     "releases": f"..{ROWS + 1 - n}", "subsidiaries": "본사, 모바일", "count": MOST - 1}
    for n in range(1, ROWS + 1)
]
installations = [
    {"id": n, "product": "DB", "edition": "Std", "release": str(n), "subsidiary": "본사",
     "count": MOST}
    for n in range(1, ROWS + 1)
]
write_audit(purchases, installations, pins=[{"purchase": 1, "installation": 1, "count": 1}])

with start(size=(120, 30), shows=f"Short {ROWS:,}") as program:
    program.press("move ten times", DOWN * 6 + RIGHT * 4 + "\r", "How many are installed")
    program.press("edit and export", f"{MOST - 1}\rx", "Exported")
    program.press("sort", "S?", "undo or redo")
    program.press("allocation sheet", "?3", "Pinned")
    assert program.quit() == 0

evidence = take_evidence()
assert ["Short", str(ROWS - 1)] in evidence[:7], evidence[:7]
assert ["Covered", str(ROWS * (MOST - 1))] in evidence[:7], evidence[:7]

# Check the allocation as its reader would, from the evidence alone.
first = evidence.index(["Allocation"]) + 2
used, covered = {}, {}
for installation, _, purchase, _, licenses, *_ in evidence[first:evidence.index([], first)]:
    assert int(installation[1:]) <= ROWS + 1 - int(purchase[1:])
    used[purchase] = used.get(purchase, 0) + int(licenses)
    covered[installation] = covered.get(installation, 0) + int(licenses)
assert list(used.values()) == [MOST - 1] * ROWS
assert max(covered.values()) <= MOST and covered["I7"] <= MOST - 1

assert read_audit()["installations"][-1]["id"] == 7
