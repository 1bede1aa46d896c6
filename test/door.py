#!/usr/bin/env python3
"""Looks up cartons with the built program, $PROGRAM, on a pseudo-terminal.

The kitchen is far larger than a real one: 5,000 products with ten years of certificates each, and
a withdrawn lot from one of those years.
"""
import fcntl
import os
import pty
import select
import struct
import subprocess
import termios
import time

PRODUCTS = range(5000)
MAKERS = range(500)
YEARS = range(2018, 2028)


def write(name, heading, rows):
    with open(f"kitchen/{name}", "w") as file:
        file.writelines(f"{row}\n" for row in [heading, *rows])


def write_withdrawals(*rows):
    lots = (f"Lot alert {p},P{p:04},,,,S{(2018 + p % 9) % 10}100," for p in PRODUCTS)
    write("withdrawals.csv", "notice,products,plants,made_from,made_to,lots,reason", [*lots, *rows])


os.mkdir("kitchen")
write("events.csv", "event,date,policy", ["Wedding,2027-01-10,Meat"])
write("policy.csv", "policy,status,agencies,standards", ["Meat,pareve,Vaad,none"])
write("products.csv", "product,name,maker,kind",
      (f"P{p:04},Item {p},Maker {p % len(MAKERS)},kind {p % 10}" for p in PRODUCTS))
write("plants.csv", "maker,plant,codes",
      (f"Maker {m},{plant},{plant[0]}" for m in MAKERS for plant in ["North", "South", "West"]))
write("lot_codes.csv", "maker,pattern,plants,used_from,used_to",
      (f"Maker {m},{pattern},,{start}-01-01," for m in MAKERS
       for pattern, start in [("[P][Y][DDD]", "2018"), ("[P]-##", "0001")]))
write("certificates.csv",
      "certificate,agency,products,plants,made_from,made_to,status,standards,marks",
      (f"C{p}-{y},Vaad,P{p:04},North; South,{y}-01-01,{y}-12-31,pareve,none,Hologram"
       for p in PRODUCTS for y in YEARS))
write_withdrawals()

keyboard, terminal = pty.openpty()
fcntl.ioctl(terminal, termios.TIOCSWINSZ, struct.pack("4H", 24, 80, 0, 0))
command = [os.environ["PROGRAM"], "kitchen", "--today", "2027-01-10"]
program = subprocess.Popen(command, stdin=terminal, stdout=terminal)
os.close(terminal)


def press(keys, *expected):
    """Sends keys, and waits until each of `expected` has been drawn."""
    started, drawn = time.monotonic(), b""
    os.write(keyboard, keys.encode())
    while not all(text.encode() in drawn for text in expected):
        assert select.select([keyboard], [], [], 30)[0], f"no {expected} in {drawn}"
        drawn += os.read(keyboard, 65536)
    print(f"{time.monotonic() - started:.2f} s for {keys!r}")


try:
    press("", "Wedding")
    press("\r", "Which product")
    press("p4999\r", "Lot code patterns")
    press("n6307\r", "Is this on the carton? Hologram")
    press("y", "[yes] Hologram")
    press("\r", "Lot code patterns")
    press("w6307\r", "No certificate covers", "West, made 2026-11-03")

    # This code has no date, so it has a reading for every day since the year 1.
    press("\r", "Lot code patterns")
    press("n42\r", "REFERRED", "North, made 0001-01-01 to 2017-12-31")

    write_withdrawals("Alert 1,P4999,North,2026-11-03,,,")
    press("\r", "Lot code patterns")
    press("n6307\r", "Withdrawn by Alert 1")

    write_withdrawals("Alert 2,P4999,,,,,Certification ended")
    for code in ["smudged", "n42"]:
        press("\r", "Lot code patterns")
        press(f"{code}\r", "NOT APPROVED", "Withdrawn by Alert 2. Certification ended")

    press("p", "Which product")
    press("\x1b", "Which event")
    os.write(keyboard, b"q")
    assert program.wait(30) == 0
finally:
    program.kill()
