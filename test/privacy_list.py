#!/usr/bin/env python3
"""Checks that src/privacy.stet covers every export that names a quartet, as it's kept by hand."""
import re
from pathlib import Path

source = Path(__file__).resolve().parent.parent / "src"
exports = {
    f"{file.stem}.{name}"
    for file in source.rglob("*.stet")
    for name, parameters in re.findall(r"^export \w+ (\w+)\(([^{]*)", file.read_text(), re.M)
    if re.search(r"\bquartet_id:", parameters)
}
make_call = re.search(r"^fn make_call.*?^}", (source / "privacy.stet").read_text(), re.M | re.S)
covered = set(re.findall(r"(\w+\.\w+)\(user,", make_call[0]))
assert covered and exports == covered, f"`Call` and the exports differ in {exports ^ covered}"
