"""The largest room, packed with the tallest cases, for the scripts beside this file."""

SIDE = 100
case = {
    "facing": "south",
    "is_double_sided": True,
    "shelving": {"width": 100, "shelves": 12, "spacing": 10},
}
squares = [{"x": x, "y": y} for y in range(SIDE) for x in range(1, SIDE)]
cases = [[square, case] for square in squares if square["y"] % 2 == 1]
aisles = [square for square in squares if square["y"] % 2 == 0]
subjects = [{"name": f"Subject {n}", "length": 1000} for n in range(10_000)]

# It skips between the far ends of the room at every step.
skipping_path = [square for pair in zip(aisles, reversed(aisles)) for square in pair][: len(aisles)]


def floor_with(path):
    return {"room": {"width": SIDE, "depth": SIDE}, "cases": cases, "path": path}
