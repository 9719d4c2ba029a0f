#!/usr/bin/env python3
"""Runs the built server at the largest size that a quartet is likely to reach.

That's 200 songs, and one more of 999 bars in which every bar differs from its neighbors. It then
checks that a long history of rewrites, or of insertions and cuts, doesn't make such a song slow to
read, and copies nearly all of its marks.
"""
import json
import os
import re
import subprocess
import time
import timeit
import urllib.request
import uuid

PARTS = ["first_violin", "second_violin", "viola", "cello"]
OPINIONS = ["awkward", "idle", "comfortable"]


def wait_for(attempt):
    for _ in range(300):
        try:
            if found := attempt():
                return found
        except OSError:
            pass
        time.sleep(0.1)
    raise TimeoutError("the server didn't answer")


def mailed_codes():
    with open("server.log") as log:
        return re.findall(r"mail: +(\w{4}-\w{4}-\w{4})", log.read())


class Person:
    def __init__(self, name):
        self.browser = urllib.request.build_opener(urllib.request.HTTPCookieProcessor())
        form = {"name": name, "email": f"{name}@example.com", "password": "a-long-password"}
        earlier = len(mailed_codes())
        self.call("account/join", **form, code=None)
        self.call("account/join", **form, code=wait_for(lambda: mailed_codes()[earlier:])[0])

    def call(self, export, **arguments):
        headers = {"Content-Type": "application/json", "Idempotency-Key": str(uuid.uuid4())}
        url = f"{os.environ['URL']}/_calls/{export}"
        request = urllib.request.Request(url, json.dumps(arguments).encode(), headers)
        with self.browser.open(request, timeout=30) as reply:
            return json.loads(reply.read() or "null")

    def timed_call(self, export, **arguments):
        start = time.monotonic()
        result = self.call(export, **arguments)
        print(f"{export} took {(time.monotonic() - start) * 1000:.0f} ms")
        return result

    def best_time(self, export, **arguments):
        return min(timeit.repeat(lambda: self.call(export, **arguments), number=1, repeat=5))


def seat(arranger, quartet_id, place):
    arranger.call("players/invite", quartet_id=quartet_id, part=PARTS[place])
    chair = arranger.call("quartets/one", quartet_id=quartet_id)["chairs"][place]
    player = Person(PARTS[place])
    player.call("players/accept", code=chair["link"]["code"])
    return player


def add_song(arranger, quartet_id, bar_count):
    details = {"title": "Song", "composer": "", "occasion": "dinner", "bar_count": bar_count}
    return arranger.call("songs/add", quartet_id=quartet_id, details=details)


def mark_in_turns(players, quartet_id, song_id, bar_count, length):
    """Each range is awkward for one of the top three players, and idle for the one below."""
    for place, player in enumerate(players[:3]):
        for turn, first in enumerate(range(1, bar_count + 1, length)):
            player.call(
                "marking/mark",
                quartet_id=quartet_id,
                song_id=song_id,
                part=PARTS[place],
                bars={"first": first, "last": first + length - 1},
                opinion=OPINIONS[(turn + place) % 3],
                note="Watch the shift",
                numbering=0,
            )


def add_marked_song(arranger, players, quartet_id, bar_count, length):
    song_id = add_song(arranger, quartet_id, bar_count)
    mark_in_turns(players, quartet_id, song_id, bar_count, length)
    return song_id


def rewrite_often(arranger, players, song):
    bars = {"first": 1, "last": 999}
    for _ in range(1000):
        for player, part, opinion in zip(players, PARTS, ["awkward", "idle"]):
            mark = {"part": part, "bars": bars, "opinion": opinion}
            player.call("marking/mark", **song, **mark, note="", numbering=0)
        handover = {"giver": PARTS[0], "receiver": PARTS[1], "bars": bars}
        arranger.call("rewrites/pass_on", **song, handover=handover, note="", numbering=0)


def time_reads(player, song):
    exports = ["songs/one", "songs/next", "marking/can_undo"]
    times = {export: player.best_time(export, **song) for export in exports}
    return {**times, "songs/list": player.best_time("songs/list", quartet_id=song["quartet_id"])}


def read_checker(player, song):
    """Times are compared with each other, so that a slow machine doesn't matter."""
    before = time_reads(player, song)

    def check_reads(history):
        for export, after in time_reads(player, song).items():
            change = f"{export} went from {before[export]:.3f} s to {after:.3f} s, with {history}"
            assert after < 10 * before[export] + 0.05, change

    return check_reads


def check_history(arranger, players, song):
    check_reads = read_checker(players[0], song)
    for handover in arranger.call("songs/one", **song)["handovers"]:
        arranger.call("rewrites/pass_on", **song, handover=handover, note="", numbering=0)
    check_reads("a rewrite of each bar")
    rewrite_often(arranger, players, song)
    check_reads("rewrites of the whole song")
    mark_in_turns(players, **song, bar_count=999, length=1)
    check_reads("each bar marked afresh")
    for listed in arranger.call("songs/one", **song)["rewrites"]:
        arranger.call("rewrites/take_back", **song, revision=listed["rewrite"]["revision"])
    check_reads("every rewrite taken back")
    mark_in_turns(players, **song, bar_count=999, length=1)
    check_reads("each bar marked afresh after that")


def check_renumbering(arranger, players, song):
    """Nobody marks meanwhile, so each mark is read through every change."""
    check_reads = read_checker(players[0], song)
    strips = arranger.call("songs/one", **song)["strips"]
    for turn in range(250):
        cut = {"first": 999, "last": 999} if turn == 0 else {"first": 1, "last": 1}
        arranger.call("renumbering/cut", **song, range=cut, numbering=2 * turn)
        arranger.call("renumbering/insert", **song, before=1, count=1, numbering=2 * turn + 1)
    check_reads("500 insertions and cuts")
    moved = arranger.call("songs/one", **song)
    for was, now in zip(strips[:3], moved["strips"]):
        shades = [[it["shade"] for it in strip["stretches"]] for strip in (was, now)]
        assert shades[1] == ["unmarked"] + shades[0][:-1]

    arranger.timed_call("renumbering/cut", **song, range={"first": 2, "last": 999}, numbering=500)
    check_reads("a cut that can be restored")
    arranger.timed_call("renumbering/restore", **song, numbering=501)
    assert arranger.call("songs/one", **song)["strips"] == moved["strips"]


def check_copy(player, song):
    """The repeat overlaps the selection, and the marks are read through the whole history."""
    def stretches():
        return player.call("songs/one", **song)["strips"][0]["stretches"]

    def shades():
        runs = ((it["shade"], it["bars"]) for it in stretches())
        return [shade for shade, bars in runs for _ in range(bars["first"], bars["last"] + 1)]

    before = shades()
    copy = {"part": PARTS[0], "selection": {"first": 2, "last": 999}, "to": 1}
    player.timed_call("marking/copy_marks", **song, **copy, numbering=502)
    assert shades() == before[1:] + before[-1:]


def check():
    wait_for(lambda: urllib.request.urlopen(f"{os.environ['URL']}/healthz"))
    ann = Person("ann")
    quartet_id = ann.call("quartets/start", name="Linden Quartet")
    players = [seat(ann, quartet_id, place) for place in range(3)]
    for _ in range(200):
        add_marked_song(ann, players, quartet_id, bar_count=120, length=40)
    longest_id = add_marked_song(ann, players, quartet_id, bar_count=999, length=1)

    longest = ann.timed_call("songs/one", quartet_id=quartet_id, song_id=longest_id)
    assert [it["bars"]["first"] for it in longest["handovers"]] == list(range(1, 1000))
    reports = ann.timed_call("songs/list", quartet_id=quartet_id)
    assert [len(report["handovers"]) for report in reports] == [3] * 200 + [999]
    song = {"quartet_id": quartet_id, "song_id": longest_id}
    check_history(ann, players, song)
    check_renumbering(ann, players, song)
    check_copy(players[0], song)


with open("server.log", "w") as log:
    settings = {**os.environ, "SMTP": "log"}  # The codes to join are read from the log.
    server = subprocess.Popen([os.environ["PROGRAM"]], env=settings, stdout=log, stderr=log)
try:
    check()
finally:
    server.terminate()
    server.wait()
