#!/usr/bin/env python3
"""Plays long beats to the sample arena at full size, and reads their time marks from broadcast.csv."""
import filecmp
import json
import os
import random
import re

from support import rows, run


def perform(command, hall, cues, *options, out="out"):
    with open("beats.json", "w") as file:
        json.dump({"pictures": pictures, "cues": cues}, file)
    return run(command, f"{hall}/seats.csv", f"{hall}/transmitters.csv", "beats.json", "--out", out, *options).stdout


def wrong_light(summary):
    return float(re.search(r"Wrong light: (\S+)%", summary)[1])


def lapse_lines(summary):
    return [line for line in summary.splitlines() if line.startswith("Time marks")]


def show_packets():
    from_all = [row for row in rows("out/broadcast.csv") if not row["only_from"]]
    return [(int(row["start_ms"]), int(row["end_ms"]), row["meaning"]) for row in from_all]


def expect_marks(cue, start, end):
    """Every second from start to end has a mark for the cue, unless it has no 4 ms of free air."""
    packets = show_packets()
    assert all(before[1] <= after[0] for before, after in zip(packets, packets[1:]))
    marks = [each for each in packets if each[2].startswith(f"time mark for cue {cue} ")]
    assert all(start <= each[0] and each[1] <= end for each in marks)
    for since, until in zip([start] + [each[0] for each in marks], [each[1] for each in marks] + [end]):
        if until - since > 1000:
            busy = [each for each in packets if each[1] > since and each[0] < until]
            assert all(after[0] - before[1] < 4 for before, after in zip(busy, busy[1:])), (cue, since)
            assert busy[0][0] - since < 4 and until - busy[-1][1] < 4, (cue, since)


run("sample", "--out", "arena")
with open("arena/show.json") as file:
    sample = json.load(file)
pictures = sample["pictures"]
area = next(cue["area"] for cue in sample["cues"] if cue.get("picture") == "heart")
heart = {"at": 0, "picture": "heart", "area": area, "rise": 0.05, "fall": 0.3}
ripple = {"at": 0, "color": "#0af", "rise": 0.05, "fall": 0.3, "ripple": {"x": -62, "y": 0, "speed": 55}}

# The heart stays on the beat for three minutes, with the default faults.
pulsing = {**heart, "beat": {"bpm": 128, "count": 384}}
summary = perform("play", "arena", [pulsing])
assert "Show: 1 cue over 179.88 s" in summary and wrong_light(summary) < 5, summary
assert not lapse_lines(summary), summary
expect_marks(1, 0, 179_881)

# Two more pictures each take the air for seconds, in the middle of two beats.
flashes = {"at": 0.25, "color": "#111", "hold": 0.1, "beat": {"bpm": 60, "count": 100}}
perform("compile", "arena", [pulsing, flashes, {**heart, "at": 30}, {**heart, "at": 60.5}])
expect_marks(1, 0, 179_881)
expect_marks(2, 250, 99_350)

# A detailed picture takes the air for far longer, and the summary says how long.
dice = random.Random(1)
pictures["noise"] = {
    "colors": {key: f"#{(int(key) + 1) * 0x1F3:03x}" for key in "01234567"},
    "rows": ["".join(dice.choices("01234567", k=100)) for _ in range(100)],
}
summary = perform("compile", "arena", [{"at": 100, "picture": "noise", "hold": 1}, pulsing])
ends = [0, *(end for _, end, meaning in show_packets() if meaning.startswith("time mark")), 179_881]
longest = max(after - before for before, after in zip(ends, ends[1:]))
assert longest > 10_000 and lapse_lines(summary) == [f"Time marks: cues[1] goes {longest / 1000:.3f} s without one"], summary

# With no faults, a ripple's beat is its pulses written out.
slow_beat = [{**ripple, "beat": {"bpm": 70.01, "count": 12}}]
written_out = [{**ripple, "at": (2 * pulse * 6_000_000 + 7001) // (2 * 7001) / 1000} for pulse in range(12)]
for cues, out in ((slow_beat, "short"), (written_out, "long")):
    perform("play", "arena", cues, "--miss", "0", "--drift", "0", "--raw", out=out)
for name in ("frames.rgb", "show.gif", "errors.csv", "blur.gif"):
    assert filecmp.cmp(f"short/{name}", f"long/{name}", shallow=False), name

# Five minutes for 80,000 seats.
run("sample", "--seats", "80000", "--out", "stadium")
summary = perform("play", "stadium", [{**ripple, "beat": {"bpm": 128, "count": 640}}])
os.remove("out/show.gif")  # It's hundreds of megabytes.
assert wrong_light(summary) < 5, summary
