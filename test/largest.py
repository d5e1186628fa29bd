#!/usr/bin/env python3
"""Runs the built program, $PROGRAM, on the largest room, packed with the tallest cases.

The path skips between the far ends of the room at every step, which is the worst case for the
search for leaps.
"""
import json
import os
import re
import subprocess
from collections import Counter
from decimal import Decimal

from big_room import SIDE, cases, floor_with, skipping_path, subjects
from driver import Run

floor = floor_with(skipping_path)
with open("plan.json", "w") as file:
    opened = json.dumps({"floor": floor, "subjects": subjects})
    file.write(opened)


def check_printout(text, faces):
    totals = dict(re.findall(r"^(Shelved|Overflow): (\S+) m$", text, re.M))
    assert Decimal(totals["Shelved"]) == faces * 12 * Decimal("0.8"), totals
    assert Decimal(totals["Shelved"]) + Decimal(totals["Overflow"]) == 100_000, totals
    assert text.count("│ ROW ") == SIDE


def check_shelf_list(name, faces):
    with open(name, encoding="utf-8") as file:
        text = file.read()
    assert len(re.findall(r"^Row ", text, re.M)) == faces
    assert len(re.findall(r"^  Shelf ", text, re.M)) == faces * 12

    lengths = Counter()
    for subject, centimetres in re.findall(r"(Subject \d+) \((\d+) cm\)", text):
        lengths[subject] += int(centimetres)
    for subject, metres in re.findall(r"^  (Subject \d+): (\S+) m$", text, re.M):
        lengths[subject] += Decimal(metres) * 100
    assert lengths == {subject["name"]: subject["length"] for subject in subjects}


def type_into(name, keys):
    Run(name, rows=60, columns=200, first_text="breaks").finish(keys)


# The last run of cases has one side against the wall.
faces = 2 * len(cases) - (SIDE - 1)
command = [os.environ["PROGRAM"], "plan.json"]
check_printout(subprocess.check_output(command + ["--print"]).decode(), faces)

# Remove the first case, visit a break and each page, write the signs and the list, and quit.
type_into("plan.json", b"ljxn23psq")
check_shelf_list("plan.txt", faces - 2)
with open("signs.txt", encoding="utf-8") as file:
    check_printout(file.read(), faces - 2)
with open("plan.json") as file:
    assert len(json.load(file)["floor"]["cases"]) == len(cases) - 1
with open("plan.json.before-1") as file:
    assert file.read() == opened

# The same room with starts and pins. Most of the pins are ignored, since the path skips about.
for n, subject in enumerate(subjects):
    subject["start"] = ["new_row", "new_case", "new_shelf"][n % 3]
    if n % 2 == 1:
        subject["pin"] = {"square": cases[n // 2 % len(cases)][0], "direction": "north"}
with open("pinned.json", "w") as file:
    json.dump({"floor": floor, "subjects": subjects}, file)

text = subprocess.check_output([os.environ["PROGRAM"], "pinned.json", "--print"]).decode()
totals = dict(re.findall(r"^(Shelved|Overflow): (\S+) m$", text, re.M))
assert Decimal(totals["Shelved"]) + Decimal(totals["Overflow"]) == 100_000, totals
assert Decimal(totals["Shelved"]) > 0 and text.endswith("is out of order\n"), totals

# Remove the first case and its two pins, pin the first subject beside it, write the list, and quit.
type_into("pinned.json", b"ljx2pl\r3sq")
check_shelf_list("pinned.txt", faces - 2)
with open("pinned.json") as file:
    saved = json.load(file)["subjects"]
assert saved[0]["pin"] == {"square": {"x": 2, "y": 1}, "direction": "north"}, saved[0]
assert sum("pin" in subject for subject in saved) == len(subjects) // 2 - 2 + 1

# The same pins on children's books, with every shelf too high for them.
for subject in subjects:
    subject["is_childrens"] = "pin" in subject
with open("high.json", "w") as file:
    json.dump({"floor": floor, "subjects": subjects, "settings": {"childrens_height": 19}}, file)

type_into("high.json", b"23sq")
with open("high.txt", encoding="utf-8") as file:
    high = file.read()
assert high.count("\nPin ignored: ") == text.count("\nPin ignored: ")
assert high.count("\nPin ignored: ") + high.count("\nPin too high: ") == len(subjects) // 2
