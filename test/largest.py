#!/usr/bin/env python3
"""Runs the built program, $PROGRAM, on the largest room, packed with the tallest cases.

The path skips between the far ends of the room at every step, which is the worst case for the
search for leaps.
"""
import json
import os
import re
import subprocess
from collections import Counter
from decimal import Decimal
from pathlib import Path

from big_room import SIDE, cases, floor_with, skipping_path, subjects
from driver import Run

# The last run of cases has one side against the wall.
FACES = 2 * len(cases) - (SIDE - 1)


def put_plan(name, **parts):
    Path(name).write_text(json.dumps({"floor": floor_with(skipping_path), **parts}))


def read(name):
    return Path(name).read_text(encoding="utf-8")


def signs_of(name):
    return subprocess.check_output([os.environ["PROGRAM"], name, "--print"]).decode()


def type_into(name, keys):
    Run(name, rows=60, columns=200, first_text="breaks").finish(keys)


def shelved_in(text):
    """Returns the metres that a printout says are shelved, once its totals are seen to add up."""
    totals = dict(re.findall(r"^(Shelved|Overflow): (\S+) m$", text, re.M))
    assert Decimal(totals["Shelved"]) + Decimal(totals["Overflow"]) == 100_000, totals
    return Decimal(totals["Shelved"])


def check_signs(text, faces):
    assert shelved_in(text) == faces * 12 * Decimal("0.8")
    assert text.count("│ ROW ") == SIDE


def check_shelf_list(text, faces):
    assert len(re.findall(r"^Row ", text, re.M)) == faces
    assert len(re.findall(r"^  Shelf ", text, re.M)) == faces * 12

    lengths = Counter()
    for subject, centimetres in re.findall(r"(Subject \d+) \((\d+) cm\)", text):
        lengths[subject] += int(centimetres)
    for subject, metres in re.findall(r"^  (Subject \d+): (\S+) m$", text, re.M):
        lengths[subject] += Decimal(metres) * 100
    assert lengths == {subject["name"]: subject["length"] for subject in subjects}


def pinned_subjects():
    """Each has a start, and every other one a pin. Most are ignored, since the path skips about."""
    pinned = [dict(subject) for subject in subjects]
    for n, subject in enumerate(pinned):
        subject["start"] = ["new_row", "new_case", "new_shelf"][n % 3]
        if n % 2 == 1:
            subject["pin"] = {"square": cases[n // 2 % len(cases)][0], "direction": "north"}
    return pinned


def subjects_that_go_straight_on():
    put_plan("plan.json", subjects=subjects)
    opened = read("plan.json")
    check_signs(signs_of("plan.json"), FACES)

    # Remove the first case, visit a break and each page, write the signs and the list, and quit.
    type_into("plan.json", b"ljxn23psq")
    check_shelf_list(read("plan.txt"), FACES - 2)
    check_signs(read("signs.txt"), FACES - 2)
    assert len(json.loads(read("plan.json"))["floor"]["cases"]) == len(cases) - 1
    assert read("plan.json.before-1") == opened


def subjects_with_starts_and_pins():
    put_plan("pinned.json", subjects=pinned_subjects())
    signs = signs_of("pinned.json")
    assert shelved_in(signs) > 0 and signs.endswith("is out of order\n")

    # Remove the first case and its two pins, pin the first subject beside it, and write the list.
    type_into("pinned.json", b"ljx2pl\r3sq")
    check_shelf_list(read("pinned.txt"), FACES - 2)
    saved = json.loads(read("pinned.json"))["subjects"]
    assert saved[0]["pin"] == {"square": {"x": 2, "y": 1}, "direction": "north"}, saved[0]
    assert sum("pin" in subject for subject in saved) == len(subjects) // 2 - 2 + 1


def pins_that_are_too_high():
    """The same pins are ignored as for adults' books, and all of the rest are too high."""
    put_plan("adults.json", subjects=pinned_subjects())
    ignored = signs_of("adults.json").count("\nPin ignored: ")

    childrens = [{**subject, "is_childrens": "pin" in subject} for subject in pinned_subjects()]
    put_plan("high.json", subjects=childrens, settings={"childrens_height": 19})
    type_into("high.json", b"23sq")
    shelf_list = read("high.txt")
    assert shelf_list.count("\nPin ignored: ") == ignored
    assert shelf_list.count("\nPin too high: ") == len(subjects) // 2 - ignored


subjects_that_go_straight_on()
subjects_with_starts_and_pins()
pins_that_are_too_high()
