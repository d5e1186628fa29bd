#!/usr/bin/env python3
"""Closes a real terminal on the built program, $PROGRAM, and looks for the librarian's work.

The plan is outside the working folder, where the limits in package.stet could get in the way.
"""
import fcntl
import json
import os
import pty
import signal
import struct
import subprocess
import termios
from pathlib import Path

plans = Path("plans").resolve()
plans.mkdir()
os.mkdir("elsewhere")
plan = plans / "branch.json"


def start():
    keyboard, terminal = pty.openpty()
    fcntl.ioctl(terminal, termios.TIOCSWINSZ, struct.pack("4H", 24, 80, 0, 0))
    program = subprocess.Popen(
        [os.environ["PROGRAM"], plan],
        cwd="elsewhere",
        stdin=terminal,
        stdout=terminal,
        stderr=terminal,
        start_new_session=True,
        preexec_fn=lambda: fcntl.ioctl(0, termios.TIOCSCTTY, 0),
    )
    os.close(terminal)
    wait_for(keyboard, "at 1,1")
    return program, keyboard


def wait_for(keyboard, text):
    screen = b""
    while text.encode() not in screen:
        screen += os.read(keyboard, 65536)


def empty_room(width):
    floor = {"room": {"width": width, "depth": 3}, "cases": [], "path": []}
    return json.dumps({"floor": floor})


# A link that leads out of the folder, to nothing, still takes up its name.
(plans / "branch.json.unsaved-1").symlink_to("../elsewhere/nothing")

plan.write_text(empty_room(3))
program, keyboard = start()
plan.write_text(empty_room(4))
os.write(keyboard, b"s")
wait_for(keyboard, "Not saved")
os.close(keyboard)
assert program.wait() == -signal.SIGHUP

assert plan.read_text() == empty_room(4)
assert (plans / "branch.json.before-1").read_text() == empty_room(3)
assert len(json.loads((plans / "branch.json.unsaved-2").read_text())["floor"]["cases"]) == 1
assert os.listdir("elsewhere") == []
