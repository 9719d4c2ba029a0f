#!/usr/bin/env python3
"""Fails if the page calls a mutation in a way that could pass a new request off as an earlier one.

Stet takes a call for another try if it has the same arguments as one whose replies were lost. So
each call needs a request's id, unless it's listed here. Add a new one to src/lost_replies.tests too.
"""
import re
from pathlib import Path

NEEDS_NO_ID = {
    # It's sent from a queue, where every press counts.
    "marking.mark",
    # Each uses up a code, an id or a number that it names, so no new request can look the same.
    "people.withdraw",
    "players.accept",
    "quartets.delete",
    "renumbering.cut",
    "renumbering.insert",
    "renumbering.restore",
    "reset.set_password",
    "rewrites.take_back",
    "songs.delete",
    # These take a Session, so the server saves no reply to give to a repeat.
    "account.change_password",
    "account.join",
    "account.sign_in",
    "reset.send_link",
}

top = Path(__file__).resolve().parent.parent
mutations = {
    f"{file.stem}.{name}"
    for file in (top / "src").rglob("*.stet")
    for name in re.findall(r"^export mutation (\w+)", file.read_text(), re.M)
}
without_id = {
    name
    for file in (top / "site/src").rglob("*.stet")
    for name, arguments in re.findall(
        r"Server\.(\w+\.\w+)\(((?:[^()]|\([^()]*\))*)\)", file.read_text()
    )
    if name in mutations and not re.search(r"new_request\(\)|@request\b", arguments)
}
assert without_id == NEEDS_NO_ID, f"the calls and the list differ in {sorted(without_id ^ NEEDS_NO_ID)}"
