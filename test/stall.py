#!/usr/bin/env python3
# Stops the program while the disk stalls over a save, and checks that the edit is kept. It takes
# the real program, since a simulated machine doesn't end one whose time to stop has run out.
import atexit
import fcntl
import json
import os
import shutil
import signal
import struct
import subprocess
import sys
import termios
import time

STALL = 8

signal.signal(signal.SIGALRM, lambda *_: sys.exit("it took too long"))
signal.alarm(STALL + 60)


class Window:
    def __init__(self, folder):
        self.folder = folder
        self.terminal, device = os.openpty()
        fcntl.ioctl(device, termios.TIOCSWINSZ, struct.pack("HHHH", 24, 80, 0, 0))
        self.program = subprocess.Popen(
            [os.environ["PROGRAM"], folder],
            stdin=device,
            stdout=device,
            stderr=device,
            preexec_fn=own_the_terminal,
        )
        atexit.register(self.program.kill)
        os.close(device)
        self.wait_for(b"Counts")

    def wait_for(self, text):
        output = b""
        while text not in output:
            output += os.read(self.terminal, 65536)

    # Holds up every sync, until the tracer that this returns is killed.
    def stall_disk(self):
        if not shutil.which("strace"):
            skip("it needs strace to stall the disk")
        delay = "inject=fsync,fdatasync:delay_enter=600s"
        command = ["strace", "-f", "-o", os.devnull, "-e", delay, "-p", str(self.program.pid)]
        tracer = subprocess.Popen(command, stderr=subprocess.PIPE)
        atexit.register(tracer.kill)
        if b"attached" not in tracer.stderr.readline():
            skip("strace may not attach to a program here")
        return tracer

    def add_step(self):
        os.write(self.terminal, b"r")
        self.wait_for(b"1 R step")

    def stop(self, how):
        if how == "close":
            os.close(self.terminal)
        else:
            self.program.send_signal(signal.Signals[how])

    def has_saved_step(self):
        if not os.path.exists(f"{self.folder}/steps.json"):
            return False
        with open(f"{self.folder}/steps.json") as file:
            return len(json.load(file)["phrases"][0]["counts"]) == 1


def own_the_terminal():
    os.setsid()
    fcntl.ioctl(0, termios.TIOCSCTTY, 0)


def skip(reason):
    with open(os.environ["SKIP_FILE"], "w") as file:
        file.write(reason)
    sys.exit(0)


for how in ["close", "SIGTERM"]:
    window = Window(f"quick-{how}")
    window.add_step()
    window.stop(how)
    window.program.wait(1)
    assert window.has_saved_step(), how

windows = {how: Window(how) for how in ["close", "SIGTERM"]}
tracers = [window.stall_disk() for window in windows.values()]
for window in windows.values():
    window.add_step()
time.sleep(1)
for how, window in windows.items():
    window.stop(how)
time.sleep(STALL - 1)
for tracer in tracers:
    tracer.kill()

# Each has to end as soon as the disk answers, long before its time to stop is up.
for window in windows.values():
    window.program.wait(10)
lost = [how for how, window in windows.items() if not window.has_saved_step()]
assert not lost, f"the edit was lost after {lost}"
