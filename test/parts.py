#!/usr/bin/env python3
"""Plays parts of shows at full size, and compares their files with the whole show's."""
import filecmp
import json
import os

from support import gif_overlays, read, rows, run


def play(hall, cues, out, *options, **limits):
    with open("parts.json", "w") as file:
        json.dump({**sample, "cues": cues}, file)
    return run("play", f"{hall}/seats.csv", f"{hall}/transmitters.csv", "parts.json", "--out", out, *options, **limits).stdout


def all_but_light(folder):
    return [{**row, "wrong_light_percent": "", "blur_percent": ""} for row in rows(f"{folder}/errors.csv")]


def blurs(folder):
    return [row["blur_percent"] for row in rows(f"{folder}/errors.csv")], read(f"{folder}/blur.gif")


run("sample", "--out", "arena")
sample = json.loads(read("arena/show.json"))
ripple = {"color": "#0af", "rise": 0.05, "fall": 0.3, "ripple": {"x": -62, "y": 0, "speed": 55}}

# The sample is followed by a beat, and played with rough faults.
cues = [*sample["cues"], {**ripple, "at": 24, "beat": {"bpm": 128, "count": 12}}]
faults = ["--miss", "0.3", "--drift", "0.05", "--seed", "9", "--raw"]
play("arena", cues, "whole", *faults)
frames, bands = read("whole/frames.rgb"), all_but_light("whole")
frame_size = 3 * len(bands)
for options, first, end in (
    (["--to", "1"], 0, 25),
    (["--from", "12.01", "--to", "20.5"], 301, 513),
    (["--from", "27.3"], 683, len(frames) // frame_size),
):
    play("arena", cues, "part", *faults, *options)
    assert read("part/frames.rgb") == frames[first * frame_size : end * frame_size], options
    assert gif_overlays("part/show.gif") == [False] + [True] * (end - first - 1), options
    assert all_but_light("part") == bands, options
    for name in ("groups.csv", "groups.gif", "broadcast.csv"):
        assert filecmp.cmp(f"part/{name}", f"whole/{name}", shallow=False), (options, name)

    # Its blur is its own, and is the same with other faults and other air.
    play("arena", cues, "calm", "--miss", "0", "--copies", "2", *options)
    assert blurs("part") == blurs("calm") != blurs("whole"), options

# A part that has every frame is the whole show.
play("arena", cues, "part", *faults, "--from", "0", "--to", "100000")
for name in os.listdir("whole"):
    assert filecmp.cmp(f"part/{name}", f"whole/{name}", shallow=False), name

# Ten seconds of a five-minute beat for 80,000 seats, which ends a day into the show.
run("sample", "--seats", "80000", "--out", "stadium")
late_beat = [{**ripple, "at": 86_100, "beat": {"bpm": 128, "count": 640}}]
summary = play("stadium", late_beat, "chorus", "--from", "86380", "--to", "86390")
assert "Played: 250 frames, from 86380.00 s to 86389.96 s\n" in summary, summary
assert len(gif_overlays("chorus/show.gif")) == 250

# No time goes on the pulses outside a part. Measuring all of these takes minutes.
long_beats = [{**ripple, "at": 4700 * turn, "beat": {"bpm": 128, "count": 10_000}} for turn in range(18)]
for start in (0, 45_000, 84_000):
    summary = play("stadium", long_beats, "moment", "--from", f"{start}", "--to", f"{start + 1}", timeout=60)
    assert "Played: 25 frames" in summary, summary
