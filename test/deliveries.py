#!/usr/bin/env python3
"""Lets cartons in and moves them with the built program, $PROGRAM, on pseudo-terminals and a real disk."""
import codecs
import csv
import datetime
import fcntl
import os
import pathlib
import pty
import re
import resource
import select
import shutil
import struct
import subprocess
import termios
import time

SAMPLE = pathlib.Path(__file__).resolve().parent.parent / "sample"
SHEET = pathlib.Path("kitchen/deliveries.csv")
LIST, ESCAPE = "\x0c", "\x1b"
END_OF_FRAME = "\x1b[?2026l"
running = []


class Copy:
    """One run of the program, and what its screen shows."""

    def __init__(self):
        self.keyboard, terminal = pty.openpty()
        fcntl.ioctl(terminal, termios.TIOCSWINSZ, struct.pack("4H", 24, 80, 0, 0))
        command = [os.environ["PROGRAM"], "kitchen", "--today", "2027-01-10"]
        self.program = subprocess.Popen(command, stdin=terminal, stdout=terminal)
        running.append(self.program)
        os.close(terminal)
        self.decoder, self.unread = codecs.getincrementaldecoder("utf-8")(), ""
        self.rows = [[" "] * 80 for _ in range(24)]
        self.press("", "Which event")

    def screen(self):
        return "\n".join("".join(row) for row in self.rows)

    def draw(self, output):
        frames, _, self.unread = (self.unread + output).rpartition(END_OF_FRAME)
        row = column = 0
        for numbers, command, text in re.findall(r"\x1b\[([?\d;]*)(.)([^\x1b]*)", frames):
            if command == "H":
                row, column = (int(number) - 1 for number in (numbers or "1;1").split(";"))
            elif command == "K" and numbers == "2":
                self.rows[row] = [" "] * 80
            elif command == "J" and numbers == "2":
                self.rows = [[" "] * 80 for _ in range(24)]
            else:
                assert command in "mhl", f"the program drew with {numbers}{command}"
            self.rows[row][column:column + len(text)] = text
            column += len(text)

    def press(self, keys, *expected):
        """Sends keys, waits until the screen has each of `expected`, and returns the seconds."""
        started = time.monotonic()
        os.write(self.keyboard, keys.encode())
        while not all(text in self.screen() for text in expected):
            assert select.select([self.keyboard], [], [], 30)[0], f"no {expected} in\n{self.screen()}"
            self.draw(self.decoder.decode(os.read(self.keyboard, 65536)))
        return time.monotonic() - started


def two_copies():
    first, second = Copy(), Copy()
    first.press("\rchips\rL6307-N2\ryy+", "How many")
    second.press("\rchips\rL6310-N2\ryy+", "How many")
    first.press("12\r")
    second.press("3\r", "Recorded: 3 cartons")
    first.press("", "Recorded: 12 cartons")
    for copy in [first, second]:
        copy.press(LIST, "APPROVED   2027-01-10 L6307-N2", "APPROVED   2027-01-10 L6310-N2")
        copy.press(ESCAPE, "What's the lot code")

    second.press("\ryy+", "How many")
    mended = SHEET.read_bytes()
    SHEET.write_bytes(mended.replace(b'"12"', b"twelve"))
    first.press("\r", "deliveries.csv, row", "twelve")
    second.press("5\r", "NOT RECORDED", "twelve")
    SHEET.write_bytes(mended)

    # This stops a save even if the tests are run as root.
    resource.prlimit(first.program.pid, resource.RLIMIT_FSIZE, (len(mended), len(mended)))
    first.press("\ryy+7\r", "NOT RECORDED, since it couldn't be saved")
    assert SHEET.read_bytes() == mended

    second.press("\ryy+9\r", "Recorded: 9 cartons")
    second.program.kill()
    Copy().press(LIST, "2027-01-10, 9 cartons, approved by HV-2611")
    for sheet in SAMPLE.iterdir():
        assert sheet.read_bytes() == (SHEET.parent / sheet.name).read_bytes()


def moves():
    """Goes on from `two_copies`, so the nine cartons are at the top of the list."""
    first, second = Copy(), Copy()
    for copy in [first, second]:
        copy.press(LIST + "m", "now for?", "9 cartons")
    first.press("\r", "Moved to Day school breakfast")
    first.program.kill()
    moved = SHEET.read_bytes()
    second.press("\x1b[B\r", "It wasn't moved, since it has been changed")

    resource.prlimit(second.program.pid, resource.RLIMIT_FSIZE, (100, 100))
    second.press("m\r", "It wasn't moved, since that couldn't be saved")
    assert SHEET.read_bytes() == moved
    Copy().press(LIST, "Event    Day school breakfast, on 2027-01-12", "2027-01-10, 9 cartons")


def ten_thousand_deliveries():
    """No two are alike, and they're of the products whose codes take longest to read. The sheet is
    an older one, so the first acceptance adds its columns to every row."""
    heading = SHEET.read_text("utf-8-sig").splitlines()[0].partition(",accepted_under")[0]
    with open(SHEET, "w") as file:
        file.write(heading + "\n")
        for number in range(10_000):
            made = datetime.date(2026, 1, 1) + datetime.timedelta(number % 365)
            product = [
                ["BAR-2", "Bittersweet baking bars, 2 kg", "Corvane", f"{made:%y%V}G{number % 10}"],
                ["TOM-6", "Crushed tomatoes, 6 cans", "Fontevale", f"SA {made:%y%j}{number % 7}"],
            ][number % 2]
            csv.writer(file).writerow([
                "2027-01-10", "Adler wedding", "2027-01-10", *product, 1 + number % 999,
                "Harbor Vaad symbol", "", "APPROVED", f"C-{number}", "", "",
            ])

    copy = Copy()
    copy.press("\rchips\r", "What's the lot code", "PULL")
    times = []
    for _ in range(5):
        times.append(copy.press("L6307-N2\r", "CHECK THE MARKS"))
        copy.press("\r", "What's the lot code")
    print(f"{min(times):.2f} s for a look-up")
    assert min(times) < 1

    copy.press("L6307-N2\ryy+", "How many")
    for keys, shown in [
        ("12\r", "Recorded"), (LIST, "Status   PULL"), ("m", "now for?"), ("\r", "Moved to"),
        ("xy", "REMOVED on"),
    ]:
        print(f"{copy.press(keys, shown):.2f} s for {keys!r}")
    before = list(csv.reader(SHEET.read_text().splitlines()))
    assert len(before) == 1 + 10_001

    copy.press(ESCAPE, "What's the lot code")
    copy.press("\x15L6307-Z9\r+1\r", "Your reason")
    seconds = copy.press("A new plant\r", "Recorded: 1 carton, ACCEPTED")
    print(f"{seconds:.2f} s for an acceptance")
    after = list(csv.reader(SHEET.read_text().splitlines()))
    assert after[1:-1] == [row + ["", ""] for row in before[1:]]
    assert after[-1][-2:] == ["Meat", "CB-0877 (Continental Beth Din) says dairy"]


shutil.copytree(SAMPLE, "kitchen")
try:
    two_copies()
    moves()
    ten_thousand_deliveries()
finally:
    for program in running:
        program.kill()
