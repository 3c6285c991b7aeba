#!/usr/bin/env python3
"""Edits and exports an audit that's reached through a link, in the built program, $PROGRAM.

The audit is outside the working folder, as it would be on a team's shared disk. That takes the
real program, since it's the limits in package.stet that decide whether a link is followed.
"""
import json
from pathlib import Path

from terminal import start

# Each case is a link in the working folder, its target, and the name that the auditor gives.
CASES = [
    ("audit.json", "../team/audit.json", "audit.json"),
    ("team", "../team", "team/audit.json"),
]

for number, (link, target, given) in enumerate(CASES):
    work, audit = Path(f"{number}/work"), Path(f"{number}/team/audit.json")
    work.mkdir(parents=True)
    audit.parent.mkdir()
    audit.write_text('{"date": "2027-01-07"}')
    (work / link).symlink_to(target)

    with start(given, folder=work) as program:
        program.press("edit and export twice", "t2027-01-08\rxx", "Exported")
        assert program.quit() == 0, given

    assert json.loads(audit.read_text())["date"] == "2027-01-08" and (work / link).is_symlink()
    assert (work / "evidence-2027-01-08.csv").exists()
    assert (work / "evidence-2027-01-08-2.csv").exists()
