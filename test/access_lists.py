#!/usr/bin/env python3
"""Checks who may read the copy that the built program, $PROGRAM, makes where there are ACLs.

The fake disk in the other tests doesn't pass a folder's list on to new files.
"""
import json
import os
import struct
from pathlib import Path

from driver import Run

ACCESS, DEFAULT = "system.posix_acl_access", "system.posix_acl_default"
VISITOR = 1234


def acl(visitor, group, others):
    """The owner may read and write, and the mask allows as much."""
    entries = [(1, 6, -1), (2, visitor, VISITOR), (4, group, -1), (16, 6, -1), (32, others, -1)]
    return struct.pack("<I", 2) + b"".join(struct.pack("<HHi", *entry) for entry in entries)


def readers(path):
    mode = path.stat().st_mode
    group, others = mode >> 3, mode
    visitor = others
    if ACCESS in os.listxattr(path) and group & 7:
        entries = struct.iter_unpack("<HHi", os.getxattr(path, ACCESS)[4:])
        rights = {tag: bits for tag, bits, _ in entries}
        visitor, group = rights[2] & group, rights[4] & group
    found = {"visitor": visitor, "group": group, "others": others}
    return {who for who, bits in found.items() if bits & 4}


def new_plan(folder):
    folder.mkdir(exist_ok=True)
    plan = folder / "plan.json"
    floor = {"room": {"width": 3, "depth": 3}, "cases": [], "path": []}
    plan.write_text(json.dumps({"floor": floor}))
    return plan


def copy_of(plan):
    Run(plan, rows=0, columns=0).finish(b"sq")  # A terminal needn't say how large it is.
    return Path(f"{plan}.before-1")


os.umask(0o022)
try:
    for name in ["inherited", "changed"]:
        os.mkdir(name)
        os.setxattr(name, DEFAULT, acl(visitor=4, group=4, others=0))
except (AttributeError, OSError):
    Path(os.environ["SKIP_FILE"]).write_text("this disk has no POSIX access lists")
    raise SystemExit

# A plan with the list of any new file in its folder.
plan = new_plan(Path("inherited"))
assert readers(copy_of(plan)) == {"visitor", "group"}

# A plan that keeps out someone whom its folder lets in.
plan = new_plan(Path("changed"))
os.removexattr(plan, ACCESS)
assert "visitor" not in readers(copy_of(plan))

# Plans whose lists keep out someone whom their modes would let in.
for name, rights in [("visitor", acl(0, 4, 4)), ("group", acl(4, 0, 0))]:
    plan = new_plan(Path(name))
    os.setxattr(plan, ACCESS, rights)
    assert readers(copy_of(plan)) <= readers(plan)
