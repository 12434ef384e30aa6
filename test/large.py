#!/usr/bin/env python3
"""Runs the built program, $PROGRAM, on an outline of 10,000 rows, all at the highest price."""
import fcntl
import json
import os
import pty
import signal
import struct
import subprocess
import termios
import time

PRICE = 999_999_999_999
GROUPS = 2000

signal.alarm(60)  # Fail, and don't hang, if a screen never appears.


def group(number):
    options = [{"type": "item", "name": f"Option {number}.{n}", "price": PRICE} for n in range(4)]
    options[0]["answer"] = "yes" if number % 2 else "no"
    return {"type": "group", "name": f"Group {number}", "contents": options}


with open("large.json", "w") as file:
    json.dump({"name": "Hotel", "budget": PRICE, "contents": [group(n) for n in range(GROUPS)]}, file)

program = os.environ["PROGRAM"]
started = time.monotonic()
sheet = subprocess.run([program, "large.json", "--sheet"], capture_output=True, check=True, text=True).stdout
print(f"--sheet: {time.monotonic() - started:.2f} s")
assert f"{PRICE * GROUPS // 2:,}.00" in sheet and sheet.count("Which one") == GROUPS // 2

keyboard, terminal = pty.openpty()
fcntl.ioctl(terminal, termios.TIOCSWINSZ, struct.pack("4H", 40, 120, 0, 0))
session = subprocess.Popen([program, "large.json"], stdin=terminal, stdout=terminal)
os.close(terminal)


def press(keys, expected):
    started, output = time.monotonic(), b""
    os.write(keyboard, keys)
    while expected not in output:
        output += os.read(keyboard, 1 << 16)
    print(f"{keys}: {time.monotonic() - started:.2f} s")


press(b"", b"Hotel")
press(b"\x1b[F", b"Option 1999.3")
press(b"y", b"This undoes a choice")
press(b"\rx0.5\r", "0.5 ×".encode())
press(b"\x1b[H%10\r", b"10% off")
press(b"f100\r100\r", b"100% fee and 100% tax")
press(b"\x1b[Bv", b"(copy)")
press(b"x", b"Esc closes this.")
press(b"2 yards\r\x1b", b"choose")
press(b"\x1b[B" * 6 + b"c", b"Agreed would go from")
press(b"\x1b", b"choose")
press(b"q", b"OPEN QUESTIONS")
try:
    while os.read(keyboard, 1 << 16):
        pass
except OSError:
    pass  # The program has closed the terminal.

assert session.wait() == 0
with open("large.json") as file:
    groups = json.load(file)["contents"]
assert groups[:2] == [group(0), {**group(0), "name": "Group 0 (copy)"}], groups[:2]
last = groups[-1]["contents"]
assert [option.get("answer") for option in last] == [None, None, None, "yes"], last

# Half of the groups have a pick, one of them halved. 10% comes off, and the fee and tax each double it.
cents = (PRICE * 100 * GROUPS // 2 - PRICE * 50) * 9 // 10 * 4
sheet = subprocess.run([program, "large.json", "--sheet"], capture_output=True, check=True, text=True).stdout
assert f"Total agreed {cents // 100:,}.{cents % 100:02}" in " ".join(sheet.split())

# Every name is repeated, and every package is an open question.
with open("empty.json", "w") as file:
    sets = [{"type": "package", "name": f"Set {n}", "contents": []} for n in range(4)]
    json.dump({"name": "Hotel", "contents": [{**group(n), "contents": sets} for n in range(GROUPS)]}, file)

started = time.monotonic()
sheet = subprocess.run([program, "empty.json", "--sheet"], capture_output=True, check=True, text=True).stdout
print(f"--sheet, with empty packages: {time.monotonic() - started:.2f} s")
assert sheet.count("What goes in") == 4 * GROUPS and "10000. What goes in Group 1999 / Set 3?" in sheet
