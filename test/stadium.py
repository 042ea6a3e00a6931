#!/usr/bin/env python3
"""Plays a five-minute show to 80,000 seats, and checks that every file has just the bytes that are
pinned here. The frames and the wrong light are those that the first, plain version of the program wrote."""
import hashlib
import json
import os

from support import run

EXPECTED = {
    "blur.gif": "9e21c8d0483e5d2b414b8ea4b2f3cec7",
    "broadcast.csv": "aaeadfd9ff5bfdd4c61b8b3ac2e7c01c",
    "errors.csv": "790dec0406c6cf30b3de0ed722a0702f",
    "errors.gif": "1bdd9d5f2a1425b2dd22334c86238011",
    "groups.csv": "3f4da74719c43e7a1908259dc2eb10f0",
    "groups.gif": "b5c424e35c70a566acf41b76ffe45f22",
    "show.gif": "f69a0df361a07fcedbf72dad99905bd0",
}


def digest(path):
    total = hashlib.sha256()
    with open(path, "rb") as file:
        while piece := file.read(1 << 20):
            total.update(piece)
    return total.hexdigest()[:32]


# The sample's cues come ten times over, with a dark minute in the middle.
run("sample", "--seats", "80000", "--out", ".", timeout=300)
with open("show.json") as file:
    show = json.load(file)
starts = [24 * turn + (60 if turn >= 5 else 0) for turn in range(10)]
show["cues"] = [{**cue, "at": round(cue["at"] + start, 3)} for start in starts for cue in show["cues"]]
with open("long.json", "w") as file:
    json.dump(show, file)

run("play", "seats.csv", "transmitters.csv", "long.json", "--out", "results", timeout=300)
found = {name: digest(f"results/{name}") for name in os.listdir("results")}
os.remove("results/show.gif")  # It's over 300 MB.
assert found == EXPECTED, found
