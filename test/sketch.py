#!/usr/bin/env python3
"""Draws a small sketch in the built program, and then opens it again to print the handout."""
import re
import sys
from pathlib import Path
from xml.etree import ElementTree

sys.dont_write_bytecode = True
import terminal

terminal.run(["way.json"], "e→l→→→→→→←←↑↑↑ ↑k↓↓↓←sbq")
terminal.run(["way.json"], "pq")

page = Path("handout.html").read_text()
assert "Go straight to the next corner on your left, just after the bakery. Then turn left." in page
assert "Daytime only" in page
[picture] = re.findall(r"<svg.*?</svg>", page, re.S)
ElementTree.fromstring(picture)
