#!/usr/bin/env python3
"""Fails if a screen takes anything from its path or its query that isn't known to be harmless.

A proxy logs both. A secret goes after a #, where the page reads it with router.fragment().
"""
import pathlib
import re

# None of these lets anyone in, since the server checks who is asking.
HARMLESS = {"quartet_id", "song_id", "picked", "children"}

taken = set()
for path in (pathlib.Path(__file__).resolve().parent.parent / "site/src").glob("*.stet"):
    source = path.read_text()
    for head in re.findall(r'\bview \w+\(([^{]*)\)\s+at "', source):
        taken.update(re.findall(r"(\w+):", head))
    taken.update(re.findall(r'router\.query\("(\w+)"', source))

assert taken == HARMLESS, f"the addresses differ from the list in {sorted(taken ^ HARMLESS)}"
