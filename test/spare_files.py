#!/usr/bin/env python3
"""Closes a real terminal on the built program, $PROGRAM, and looks for the librarian's work.

The plan is outside the working folder, where the limits in package.stet could get in the way.
"""
import json
import os
import signal
import subprocess
from pathlib import Path

from driver import Run

plans = Path("plans").resolve()
plans.mkdir()
os.mkdir("elsewhere")
plan = plans / "branch.json"


def empty_room(width):
    floor = {"room": {"width": width, "depth": 3}, "cases": [], "path": []}
    return json.dumps({"floor": floor})


# A link that leads out of the folder, to nothing, still takes up its name.
(plans / "branch.json.unsaved-1").symlink_to("../elsewhere/nothing")

plan.write_text(empty_room(3))
run = Run(plan, cwd="elsewhere", stderr=subprocess.STDOUT)
plan.write_text(empty_room(4))
run.press(b"s")
run.wait_for("Not saved")
run.close_terminal()
assert run.program.wait() == -signal.SIGHUP

assert plan.read_text() == empty_room(4)
assert (plans / "branch.json.before-1").read_text() == empty_room(3)
assert len(json.loads((plans / "branch.json.unsaved-2").read_text())["floor"]["cases"]) == 1
assert os.listdir("elsewhere") == []
