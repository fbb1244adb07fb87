#!/usr/bin/env python3
"""Fills the whole sheet with as many streets and shops as fit, and prints a handout from it."""
import json
import re
import sys
import time
from pathlib import Path

sys.dont_write_bytecode = True
import terminal

SIZE = 100
BUILDINGS = {
    (1, 1): {"exit": {"number": 1, "faces": "north"}},
    (1, 97): {"exit": {"number": 2, "faces": "west"}},
    (99, 99): {"school": "north"},
}


def holds(x, y):
    if (x, y) in BUILDINGS:
        return BUILDINGS[x, y]
    if x % 2 and y % 2:
        # Shops of one kind with different names are the slowest to tell apart.
        return {"shop": {"kind": "bakery", "name": f"パン{x}-{y}"}}
    # Each main road has gaps, which close.
    is_main = (x % 20 == 10 or y % 20 == 10) and not (x % 20 == 4 or y % 20 == 4)
    marking = {0: "has_crossing", 8: "has_underpass"}.get((x + y) % 16)
    return {"street": {"is_main": is_main, "is_lit": True, **({marking: True} if is_main and marking else {})}}


squares = [{"x": x, "y": y, "holds": holds(x, y)} for y in range(SIZE) for x in range(SIZE)]
Path("full.json").write_text(json.dumps({"squares": squares}))

started = time.monotonic()
terminal.run(["full.json", "--handout", "cards.html"], "h↑gpq")
print(f"opened, edited and printed in {time.monotonic() - started:.1f} s")

page = Path("cards.html").read_text()
assert "<h2>Exit 1</h2>" in page and "<h2>Exit 2</h2>" in page
assert "<h2>Home by Exit 1</h2>" in page and "<h2>Home by Exit 2</h2>" in page
assert "Please don" not in page and "by the underpass" in page
assert Path("full.json").read_text().count('"has_signal":true') == 1

# A dark street right across the sheet strands Exit 1, with most of the streets still to search.
for square in squares:
    if square["y"] == 80:
        square["holds"]["street"]["is_lit"] = False
Path("cut.json").write_text(json.dumps({"squares": squares}))
terminal.run(["cut.json", "--handout", "cards.html"], "vhpq")

page = Path("cards.html").read_text()
assert "Use Exit 2 instead." in page
assert "Home by Exit 2" in page and "Home by Exit 1" not in page

# With the lights back on and a police box in place of each shop, only home cards point them out.
for square in squares:
    if "street" in square["holds"]:
        square["holds"]["street"]["is_lit"] = True
    if "shop" in square["holds"]:
        square["holds"]["shop"]["kind"] = "police_box"
Path("police.json").write_text(json.dumps({"squares": squares}))
terminal.run(["police.json", "--handout", "cards.html"], "hpq")

cards = Path("cards.html").read_text().split("<section>")[1:]
assert len(cards) == 5  # Exit 2 has one for the day and another for the evening.
for card in cards:
    names = re.findall(r"on this stretch, the (\S+) police box", card)
    assert bool(names) == ("<h2>Home by" in card) and len(names) == len(set(names))
    assert all(f"🚓 {name} police box" in card for name in names)

# One main road runs right across, with a corner to count on every other square. The easiest route
# would cross it and back, so each search has to run again.
doors = {(1, 49): {"exit": {"number": 1, "faces": "south"}}, (97, 49): {"school": "west"}}
squares = [{"x": x, "y": y, "holds": door} for (x, y), door in doors.items()]
for y in range(SIZE):
    for x in range(SIZE):
        if x % 2 == 0 or (y % 2 == 0 and y >= 50):
            street = {"is_main": y == 50, "is_lit": True, "has_crossing": y == 50 and x % 4 == 2}
            squares.append({"x": x, "y": y, "holds": {"street": street}})
Path("comb.json").write_text(json.dumps({"squares": squares}))
terminal.run(["comb.json", "--handout", "cards.html"], "hpq")

page = Path("cards.html").read_text()
assert "Go straight to the 48th corner on your left." in page
assert page.count("<section>") == 2 and "cross the main road" not in page.lower()
