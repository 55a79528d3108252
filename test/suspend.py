#!/usr/bin/env python3
# Presses Ctrl-Z right after a step, and checks that the program stops with that step saved. It
# takes a real terminal and job control, since a simulated machine can't suspend a program.
import fcntl
import json
import os
import signal
import struct
import subprocess
import termios
import threading

signal.alarm(60)


# Like a shell, this owns the terminal and runs the program as its foreground job.
def run_as_job():
    os.setsid()
    signal.alarm(50)
    signal.signal(signal.SIGTTOU, signal.SIG_IGN)
    terminal, device = os.openpty()
    fcntl.ioctl(device, termios.TIOCSCTTY, 0)
    fcntl.ioctl(device, termios.TIOCSWINSZ, struct.pack("HHHH", 24, 80, 0, 0))

    def take_foreground():
        os.setpgid(0, 0)
        os.tcsetpgrp(device, os.getpid())
        signal.signal(signal.SIGTTOU, signal.SIG_DFL)

    def discard_output():
        while os.read(terminal, 65536):
            pass

    program = subprocess.Popen(
        [os.environ["PROGRAM"], "class"],
        stdin=device,
        stdout=device,
        stderr=device,
        preexec_fn=take_foreground,
    )
    try:
        output = b""
        while b"Counts" not in output:
            output += os.read(terminal, 65536)
        threading.Thread(target=discard_output, daemon=True).start()

        os.write(terminal, b"r\x1a")
        assert os.WIFSTOPPED(os.waitpid(program.pid, os.WUNTRACED)[1]), "it didn't stop"
        with open("class/steps.json") as file:
            assert len(json.load(file)["phrases"][0]["counts"]) == 1
    finally:
        program.kill()


# A process that leads its group can't start a session, so a child does.
if os.fork() == 0:
    run_as_job()
    os._exit(0)
assert os.wait()[1] == 0
