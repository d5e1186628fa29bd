#!/usr/bin/env python3
"""Sends the built program, $PROGRAM, more keys than it can keep up with, and then stops it."""
import json
import signal
import subprocess
from pathlib import Path

from big_room import aisles, floor_with, skipping_path, subjects
from driver import Run

BURST = b"l" * 90 + b"h" * 90
STEPS = [{"x": x, "y": 0} for x in [0, 1] + 4 * [*range(2, 92), *range(90, 0, -1)]]


class BusyRun(Run):
    """A run in which two steps have been drawn and shown, and then the keys sent at once."""

    def __init__(self, name, path, keys):
        self.plan, self.old_path = Path(name), path
        self.plan.write_text(json.dumps({"floor": floor_with(path), "subjects": subjects}))
        super().__init__(name, stderr=subprocess.PIPE, text=True)
        self.press(b"pl")
        self.wait_for("at 2,1")
        self.watch(0.4)
        self.press(keys)

    def saved_steps(self):
        steps = json.loads(self.plan.read_text())["floor"]["path"][len(self.old_path) :]
        assert steps == STEPS[: len(steps)], steps
        return len(steps)

    def check_ending(self, code):
        said = self.program.communicate()[1]
        assert "grace period" not in said, said

        # A build for tests also has remarks of its own, on keys that are slow.
        told = [line for line in said.splitlines() if line.startswith("shelf-flow: ")]
        assert told == [f"shelf-flow: the plan as it was opened is in ./{self.plan}.before-1"], said
        assert self.program.returncode == code, self.program.returncode
        assert self.saved_steps() >= 2

    def terminate(self):
        self.program.terminate()
        self.watch(10)
        self.check_ending(-signal.SIGTERM)


run = BusyRun("stopped.json", skipping_path, BURST)
run.watch(2)
run.terminate()

run = BusyRun("closed.json", skipping_path, BURST)
run.watch(2)
run.close_terminal()
run.check_ending(-signal.SIGHUP)

run = BusyRun("ordinary.json", aisles, 4 * BURST)
run.watch(2)
assert run.saved_steps() > 2
run.terminate()

# Ctrl-C waits its turn.
run = BusyRun("interrupted.json", aisles, 4 * BURST + b"\x03")
run.watch(600)
run.check_ending(130)
assert run.saved_steps() == 722
