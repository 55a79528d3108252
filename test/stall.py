#!/usr/bin/env python3
# Stops the program while the disk stalls over a save, and checks that the edit is kept. It takes
# the real program, since a simulated machine doesn't end one whose time to stop has run out.
import atexit
import fcntl
import json
import os
import shutil
import signal
import struct
import subprocess
import sys
import termios
import time

# How many seconds the stall goes on after the first request to stop.
# slow/stall.sh asks for the whole minute that's promised.
STALL = int(sys.argv[1]) if len(sys.argv) > 1 else 8

LEAVE_SCREEN = b"\x1b[?1049l"
KEYS = {"q": b"q", "Ctrl-C": b"\x03"}
REQUESTS = ["close", "SIGHUP", "SIGTERM", "SIGINT", "SIGQUIT"]

signal.signal(signal.SIGALRM, lambda *_: sys.exit("it took too long"))
signal.alarm(STALL + 60)


class Window:
    def __init__(self, folder):
        self.folder = folder
        self.terminal, device = os.openpty()
        fcntl.ioctl(device, termios.TIOCSWINSZ, struct.pack("HHHH", 24, 80, 0, 0))
        self.program = subprocess.Popen(
            [os.environ["PROGRAM"], folder],
            stdin=device,
            stdout=device,
            stderr=device,
            preexec_fn=own_the_terminal,
        )
        atexit.register(self.program.kill)
        os.close(device)
        self.wait_for(b"Counts")

    def wait_for(self, text):
        output = b""
        while text not in output:
            output += os.read(self.terminal, 65536)

    # Holds up every sync, until the tracer that this returns is killed.
    def stall_disk(self):
        if not shutil.which("strace"):
            skip("it needs strace to stall the disk")
        delay = "inject=fsync,fdatasync:delay_enter=600s"
        command = ["strace", "-f", "-o", os.devnull, "-e", delay, "-p", str(self.program.pid)]
        tracer = subprocess.Popen(command, stderr=subprocess.PIPE)
        atexit.register(tracer.kill)
        if b"attached" not in tracer.stderr.readline():
            skip("strace may not attach to a program here")
        return tracer

    def add_step(self, next_key=b""):
        os.write(self.terminal, b"r" + next_key)
        self.wait_for(LEAVE_SCREEN if next_key else b"1 R step")

    def stop(self, how):
        if how == "close":
            os.close(self.terminal)
        elif how in KEYS:
            os.write(self.terminal, KEYS[how])
        else:
            self.program.send_signal(signal.Signals[how])

    def has_saved_step(self):
        if not os.path.exists(f"{self.folder}/steps.json"):
            return False
        with open(f"{self.folder}/steps.json") as file:
            return len(json.load(file)["phrases"][0]["counts"]) == 1


def own_the_terminal():
    os.setsid()
    fcntl.ioctl(0, termios.TIOCSCTTY, 0)
    for name in REQUESTS[1:]:  # A job in the background may have inherited some as ignored.
        signal.signal(signal.Signals[name], signal.SIG_DFL)


def skip(reason):
    with open(os.environ["SKIP_FILE"], "w") as file:
        file.write(reason)
    sys.exit(0)


for how in ["close", "SIGTERM"]:
    window = Window(f"quick-{how}")
    window.add_step()
    window.stop(how)
    window.program.wait(1)
    assert window.has_saved_step(), how

# A case is the key that comes with the step, if any, and the ways in which it's then stopped. With
# a key, the screen has already closed, and the stall meets the last save and not the timer's.
cases = [(key, [how]) for key in [None, *KEYS] for how in REQUESTS]
cases += [(key, [how, "close"]) for key in [None, *KEYS] for how in ["SIGTERM", "Ctrl-C"]]
cases += [(key, ["Ctrl-C", "Ctrl-C"]) for key in [None, *KEYS]]
cases += [(None, ["close", "SIGTERM"]), (None, ["SIGTERM", "SIGTERM"]), (None, ["q", "close"])]

windows = [Window(f"stalled-{number}") for number in range(len(cases))]
tracers = [window.stall_disk() for window in windows]
for window, (key, _) in zip(windows, cases):
    window.add_step(KEYS.get(key, b""))
for turn in range(2):
    time.sleep(1)
    for window, (_, ways) in zip(windows, cases):
        if turn < len(ways):
            window.stop(ways[turn])
time.sleep(STALL - 1)
for tracer in tracers:
    tracer.kill()

# Each has to end as soon as the disk answers, long before its time to stop is up.
for window in windows:
    window.program.wait(10)
lost = [case for window, case in zip(windows, cases) if not window.has_saved_step()]
assert not lost, f"the edit was lost in {len(lost)} of {len(cases)} cases: {lost}"
