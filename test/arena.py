#!/usr/bin/env python3
"""Plays the sample arena at full size, and judges the files as an outsider would: by README.md and
the packet format, with its own geometry and its own wristband."""
import binascii
import filecmp
import json
import math
import os
import struct
from collections import defaultdict

from support import gif_overlays, read, rows, run

INPUTS = ["seats.csv", "transmitters.csv", "show.json"]


def beams_at(x, y):
    found = []
    for name, from_x, from_y, aim, spread, reach in transmitters:
        distance = math.hypot(x - from_x, y - from_y)
        turn = (math.degrees(math.atan2(y - from_y, x - from_x)) - aim + 180) % 360 - 180
        past_edge = math.radians(abs(turn) - spread / 2) * distance
        if distance <= reach + 1e-6 and past_edge <= 1e-6:
            found.append(name)
    return tuple(found)


def span(code):
    return code * 10 if code < 100 else (code - 90) * 100 if code < 190 else (code - 180) * 1000


def heard_by(beams):
    return sorted(packet for sender in (*beams, "") for packet in sent[sender])


def effects_of(beams):
    """Returns the number that a faultless band learns, and each effect that it takes on."""
    number, last_cue, effects = 0, [0] * 4, []
    for _, end, data in heard_by(beams):
        assert binascii.crc_hqx(data, 0xFFFF) == 0
        if data[0] == 0:
            old, new = struct.unpack_from(">HH", data, 1)
            number = new if number == old else number
            continue
        head = int.from_bytes(data[:4], "big")
        kind, slot, cue = head >> 29 & 3, head >> 27 & 3, head >> 12 & 0x7FFF
        group, mask, at = (*struct.unpack_from(">HH", data, 10), 14) if head >> 31 else (0, 0, 10)
        if number == 0 or (number ^ group) & mask or cue <= last_cue[slot]:
            continue
        last_cue[slot] = cue
        row, column = divmod(number, 256)
        start = end + int.from_bytes(data[4:7], "big") - 2**23
        if kind == 2:
            per_column, per_row = struct.unpack_from(">hh", data, at)
            start += (column * per_column + row * per_row) // 64
        if kind == 3:
            x, y, per_cell = struct.unpack_from(">hhH", data, at)
            start += math.isqrt((column - x) ** 2 + (row - y) ** 2) * per_cell // 64
        effects.append((start, head & 0xFFF, *map(span, data[7:10])))
    return number, effects


def color_at(effects, now):
    color = [0, 0, 0]
    for start, rgb, rise, hold, fall in effects:
        elapsed, left = now - start, start + rise + hold + fall - now
        if elapsed >= 0 and left > 0:
            level = 255 * elapsed // rise if elapsed < rise else 255 * left // max(fall, left)
            color = [max(c, (rgb >> shift & 15) * level // 15) for c, shift in zip(color, (8, 4, 0))]
    return bytes(color)


def asked_by(cue, pictures, points, in_reach):
    """Returns the effect that a cue asks of each seat in reach that it lights, at its own position."""
    xs, ys = zip(*points)
    area = cue.get("area", {"left": min(xs), "right": max(xs), "bottom": min(ys), "top": max(ys)})
    picture = pictures[cue["picture"]] if "picture" in cue else {"colors": {"c": cue["color"]}, "rows": ["c"]}
    lit = {}
    for seat in in_reach:
        x, y = points[seat]
        across = (x - area["left"]) / (area["right"] - area["left"])
        down = (area["top"] - y) / (area["top"] - area["bottom"])
        if not (0 <= across <= 1 and 0 <= down <= 1):
            continue
        row = picture["rows"][min(int(down * len(picture["rows"])), len(picture["rows"]) - 1)]
        key = row[min(int(across * len(row)), len(row) - 1)]
        seconds = 0
        if sweep := cue.get("sweep"):
            angle = math.radians(sweep["toward"])
            seconds = (x * math.cos(angle) + y * math.sin(angle)) / sweep["speed"]
        if ripple := cue.get("ripple"):
            seconds = math.hypot(x - ripple["x"], y - ripple["y"]) / ripple["speed"]
        if key != ".":
            lit[seat] = (seconds, int(picture["colors"][key][1:], 16))
    first = min(seconds for seconds, _ in lit.values())
    fades = [round(cue.get(key, 0) * 1000) for key in ("rise", "hold", "fall")]
    return {seat: (round((cue["at"] + seconds - first) * 1000), rgb, *fades) for seat, (seconds, rgb) in lit.items()}


run("sample", "--out", ".")
run("play", *INPUTS, "--out", "exact", "--miss", "0", "--drift", "0", "--raw")
seats = rows("seats.csv")
assert len(seats) > 40_000
transmitters = [
    (row["name"], *(float(row[key]) for key in ("x", "y", "aim", "spread", "range")))
    for row in rows("transmitters.csv")
]
beams = [beams_at(float(seat["x"]), float(seat["y"])) for seat in seats]
sent = defaultdict(list)
for row in rows("exact/broadcast.csv"):
    sent[row["only_from"]].append((int(row["start_ms"]), int(row["end_ms"]), bytes.fromhex(row["bytes"])))

# Every seat is reported, and shares its group with just those that have the same beams.
reported = {row["seat"]: row["group"] for row in rows("exact/groups.csv")}
groups = [reported[seat["name"]] for seat in seats]
assert len(set(zip(groups, beams))) == len(set(groups)) == len(set(beams))
assert all((group == "none") == (not heard) for group, heard in zip(groups, beams))

# No seat is ever lit by two packets at once.
for heard in set(beams) - {()}:
    packets = heard_by(heard)
    assert all(before[1] <= after[0] for before, after in zip(packets, packets[1:])), heard

# The frames are what the broadcast's bytes make a band show.
frames = read("exact/frames.rgb")
frame_count = len(gif_overlays("exact/show.gif"))
assert len(frames) == frame_count * len(seats) * 3 and frame_count > 500
assert [len(gif_overlays(f"exact/{name}.gif")) for name in ("errors", "groups", "blur")] == [1, 1, 1]
for seat in range(0, len(seats) - 12, 101):
    number, effects = effects_of(beams[seat])
    assert number == int(groups[seat], 16)
    for frame in range(frame_count):
        at = (frame * len(seats) + seat) * 3
        assert frames[at : at + 3] == color_at(effects, frame * 40), (seat, frame)
assert {row["wrong_light_percent"] for row in rows("exact/errors.csv")} == {"0.0", ""}

# Blur is how far those frames are from what the show asks of each seat's own position.
with open("show.json") as file:
    show = json.load(file)
points = [(float(seat["x"]), float(seat["y"])) for seat in seats]
in_reach = [seat for seat, heard in enumerate(beams) if heard]
asked = [asked_by(cue, show["pictures"], points, in_reach) for cue in show["cues"]]
blurs = [row["blur_percent"] for row in rows("exact/errors.csv")]
assert [seat for seat, blur in enumerate(blurs) if blur] == in_reach
for seat in in_reach[::101]:
    effects = [cue[seat] for cue in asked if seat in cue]
    pairs = []
    for frame in range(frame_count):
        at = (frame * len(seats) + seat) * 3
        pairs += zip(frames[at : at + 3], color_at(effects, frame * 40))
    share = sum(abs(shown - wanted) for shown, wanted in pairs) / sum(map(max, pairs))
    assert abs(float(blurs[seat]) - 100 * share) <= 0.05 + 1e-9, (seat, share)

# A rig of one tower has far more blur.
with open("transmitters.csv") as whole, open("few.csv", "w") as few:
    few.writelines(whole.readlines()[:30])
run("play", "seats.csv", "few.csv", "show.json", "--out", "coarse")
for folder, percent in (("exact", 5), ("coarse", 63)):
    figures = [float(row["blur_percent"]) for row in rows(f"{folder}/errors.csv") if row["blur_percent"]]
    assert round(sum(figures) / len(figures)) == percent, folder

# With faults, a few bands go astray, and the same ones each time, even on one core.
run("play", *INPUTS, "--out", "first")
if hasattr(os, "sched_setaffinity"):
    os.sched_setaffinity(0, {min(os.sched_getaffinity(0))})
run("play", *INPUTS, "--out", "second")
for name in os.listdir("first"):
    assert filecmp.cmp(f"first/{name}", f"second/{name}", shallow=False), name
astray = sum(row["band"] in ("wrong group", "untaught") for row in rows("first/errors.csv"))
assert 50 < astray < 400, astray
assert [row["blur_percent"] for row in rows("first/errors.csv")] == blurs
assert filecmp.cmp("first/blur.gif", "exact/blur.gif", shallow=False)
