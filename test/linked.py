#!/usr/bin/env python3
"""Edits and exports an audit that's reached through a link, in the built program, $PROGRAM.

The audit is outside the working folder, as it would be on a team's shared disk. That takes the
real program, since it's the limits in package.stet that decide whether a link is followed.
"""
import fcntl
import json
import os
import pty
import struct
import subprocess
import termios
from pathlib import Path

# Each case is a link in the working folder, its target, and the name that the auditor gives.
CASES = [
    ("audit.json", "../team/audit.json", "audit.json"),
    ("team", "../team", "team/audit.json"),
]

for number, (link, target, given) in enumerate(CASES):
    work, audit = Path(f"{number}/work"), Path(f"{number}/team/audit.json")
    work.mkdir(parents=True)
    audit.parent.mkdir()
    audit.write_text('{"date": "2027-01-07"}')
    (work / link).symlink_to(target)

    keyboard, terminal = pty.openpty()
    fcntl.ioctl(terminal, termios.TIOCSWINSZ, struct.pack("4H", 24, 80, 0, 0))
    command = [os.path.abspath(os.environ["PROGRAM"]), given]
    program = subprocess.Popen(command, stdin=terminal, stdout=terminal, cwd=work)
    os.close(terminal)
    try:
        output = b""
        while b"Audit date" not in output:
            output += os.read(keyboard, 65536)
        os.write(keyboard, b"t2027-01-08\rxxq")
        while os.read(keyboard, 65536):
            pass
    except OSError:
        pass  # On Linux, this is how a read says that the program has closed the terminal.

    assert program.wait(60) == 0, given
    assert json.loads(audit.read_text())["date"] == "2027-01-08" and (work / link).is_symlink()
    assert (work / "evidence-2027-01-08.csv").exists()
    assert (work / "evidence-2027-01-08-2.csv").exists()
