#!/usr/bin/env python3
# Opens a book that's far larger than a teacher's, edits it, views its dances, repeats one, prints
# it and quits.
import fcntl
import json
import os
import pty
import signal
import struct
import subprocess
import termios
import time

PHRASES, COUNTS, PARTS, NEW_PAIRS = 200, 64, 500, 50
PAGE_DOWN = b"\x1b[6~"

signal.alarm(120)


def walk(number):
    counts = [
        {"foot": "left" if i % 2 else "right", "at": {"x": -1 if i % 2 else 1, "y": i + 1}}
        for i in range(COUNTS)
    ]
    counts[-1]["turn"] = number % 3 - 1
    return {"name": f"Walk {number}", "starts_on": "left", "counts": counts}


# Hops on one square, so that every call needs a ring.
def jig():
    hop = {"foot": "left", "move": "hop", "at": {"x": -1, "y": 0}}
    rows = [{"footprint": hop, "is_quick": i % 4 != 1} for i in range(COUNTS)]
    return {"stet_version": 2, "name": "Jig", "tune": "slip_jig", "counts": rows}


# Ends on the other foot, so that a dance that ends with it can be repeated.
def crossing():
    return {"name": "Crossing", "counts": [{"foot": "right", "at": {"x": 1, "y": 1}}]}


parts = [{"phrase": 1 + i % (PHRASES - 1), "side": "as_written"} for i in range(PARTS)]
os.mkdir("class")
with open("class/steps.json", "w") as file:
    phrases = [walk(number) for number in range(PHRASES)] + [jig(), crossing()]
    jigs = [{"phrase": PHRASES, "side": "as_written"}] * PARTS
    parts.append({"phrase": PHRASES + 1, "side": "as_written"})
    dances = [{"name": "Long", "parts": parts}, {"name": "Jigs", "parts": jigs}]
    json.dump({"phrases": phrases, "dances": dances}, file)

terminal, device = pty.openpty()
fcntl.ioctl(device, termios.TIOCSWINSZ, struct.pack("HHHH", 24, 80, 0, 0))
started = time.time()
program = subprocess.Popen(
    [os.environ["PROGRAM"], "class"], stdin=device, stdout=device, stderr=device
)
os.close(device)

output = b""
while b"Counts" not in output:
    output += os.read(terminal, 65536)
os.write(terminal, b"rl" * NEW_PAIRS + b"\t" + b"," * 10 + b"R" + PAGE_DOWN + b"," * 10 + b"Pq")
try:
    while chunk := os.read(terminal, 65536):
        output += chunk
except OSError:  # This is how Linux reports that the program has closed the terminal.
    pass

assert program.wait() == 0 and b"panic" not in output, output[-2000:]
with open("class/steps.json") as file:
    saved = json.load(file)
assert len(saved["phrases"][0]["counts"]) == COUNTS + 2 * NEW_PAIRS
assert saved["dances"][0]["parts"] == parts + [{**part, "side": "mirrored"} for part in parts]
with open("class/charts.html") as file:
    page = file.read()
written, called = page.count("<li value="), page.count("<li class='called'")
assert called == (2 + PARTS) * COUNTS, called
assert written == 2 * (PHRASES * COUNTS + 2 * NEW_PAIRS + 1) + 2 * (PARTS * COUNTS + 1), written
print(f"{written + called} rows printed, in {time.time() - started:.1f} s altogether")
