"""Runs the built program, $PROGRAM, on a terminal of its own, for the scripts in this folder."""
import csv
import fcntl
import json
import os
import pty
import re
import select
import struct
import subprocess
import termios
import time
from contextlib import contextmanager
from pathlib import Path

DOWN, RIGHT, LEFT, END = "\x1b[B", "\x1b[C", "\x1b[D", "\x1b[F"

# The program only sends the characters that change. To wait for a text that's partly on the screen
# already, press this last.
REDRAW = "\x0c"

# How many seconds any step may take, unless a script gives it a limit of its own.
PATIENCE = 60


def write_audit(purchases, installations, pins=()):
    audit = {"date": "2027-01-07", "purchases": purchases, "installations": installations,
             "pins": pins}
    Path("audit.json").write_text(json.dumps(audit))


def read_audit():
    return json.loads(Path("audit.json").read_bytes())


def take_evidence():
    """Returns the rows of the export, and removes it so that the next one gets the same name."""
    path = Path("evidence-2027-01-07.csv")
    with path.open(encoding="utf-8-sig", newline="") as file:
        rows = list(csv.reader(file))
    path.unlink()
    return rows


def words(output):
    """The program skips over a space by moving the cursor, so each control code reads as one."""
    return re.sub(rb"(\x1b\[[0-9;?]*[A-Za-z]| )+", b" ", output)


class Program:
    def __init__(self, process, keyboard):
        self.process, self.keyboard = process, keyboard

    def press(self, step, keys, expected, limit=PATIENCE):
        """Types the keys, and returns how many seconds the expected text took to show."""
        started, output = time.monotonic(), b""
        os.write(self.keyboard, keys.encode())
        while expected.encode() not in words(output):
            more = self._read(deadline=started + limit)
            assert more, f"{step}: {expected} didn't show within {limit:.1f} s"
            output += more
        taken = time.monotonic() - started
        print(f"{step}: {taken:.2f} s")
        return taken

    def quit(self):
        """Presses q, and returns the exit code."""
        os.write(self.keyboard, b"q")

        # It can't end while the terminal's buffer is full.
        deadline = time.monotonic() + PATIENCE
        while self._read(deadline):
            pass
        return self.process.wait(PATIENCE)

    def _read(self, deadline):
        """Returns nothing if the time is up, or the program has closed the terminal."""
        if not select.select([self.keyboard], [], [], max(deadline - time.monotonic(), 0))[0]:
            return b""
        try:
            return os.read(self.keyboard, 65536)
        except OSError:
            return b""  # On Linux, this is how a read says that it's closed.


@contextmanager
def start(file="audit.json", folder=".", size=(80, 24), shows="Audit date"):
    """Gives a Program once its first screen has the text `shows`, and kills it at the end."""
    columns, rows = size
    keyboard, terminal = pty.openpty()
    fcntl.ioctl(terminal, termios.TIOCSWINSZ, struct.pack("4H", rows, columns, 0, 0))
    command = [os.path.abspath(os.environ["PROGRAM"]), file]
    process = subprocess.Popen(command, stdin=terminal, stdout=terminal, cwd=folder)
    os.close(terminal)
    try:
        program = Program(process, keyboard)
        program.press("open", "", shows)
        yield program
    finally:
        process.kill()
        process.wait()
        os.close(keyboard)
