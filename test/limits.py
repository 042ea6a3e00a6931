#!/usr/bin/env python3
"""Runs the most groups and the most cues that a band can count, and one more of each, and then the
longest cue and the most pulses."""
import json
import re

from support import run


def write(path, lines):
    with open(path, "w") as file:
        file.writelines(line + "\n" for line in lines)


def write_square(count):
    write("seats.csv", ["name,x,y", *(f"s{n},{n % 256},{n // 256}" for n in range(count))])


def play(cues, pictures={}, exit_code=0):
    write("show.json", [json.dumps({"pictures": pictures, "cues": cues})])
    return run("play", "seats.csv", "beams.csv", "show.json", "--out", "out", "--miss", "0", "--drift", "0", exit_code=exit_code)


def expect_exact(result, bands):
    assert f"Bands: {bands} in place, 0 wrong group, 0 untaught" in result.stdout, result.stdout
    assert "Missed a cue: 0 bands" in result.stdout, result.stdout
    assert "Wrong light: 0.0% for the average band in reach, 0.0% at most" in result.stdout, result.stdout


def expect_refusal(reason, cues, pictures={}):
    message = play(cues, pictures, exit_code=1).stderr
    assert reason in message, message


# Each row and each column of a square has a beam of its own, from far away.
columns = [f"c{n},{n},-1000,90,0.01,2000" for n in range(256)]
rows = [f"r{n},-1000,{n},0,0.01,2000" for n in range(256)]
write("beams.csv", ["name,x,y,aim,spread,range", *columns, *rows])

# Noise is the picture that needs the most masks.
noise = {
    "colors": {"r": "#f00", "g": "#0f0"},
    "rows": ["".join("rg."[pow(7, y * 256 + x, 65537) % 3] for x in range(256)) for y in range(256)],
}
cue = {"at": 0, "picture": "noise", "fall": 1, "ripple": {"x": 99, "y": 99, "speed": 200}}
write_square(65_535)
fullest = play([cue], {"noise": noise})
expect_exact(fullest, "65,535")
# Every cell of the grid is taken, and there's one within two meters for each seat.
assert float(re.search(r"and (\S+) m at most", fullest.stdout)[1]) < 2, fullest.stdout
write_square(65_536)
expect_refusal("the beams make 65536 groups", [cue], {"noise": noise})

write_square(3)
flashes = [{"at": n * 2 / 100, "color": f"#{n % 4096:03x}", "hold": 0.03} for n in range(32_768)]
expect_exact(play(flashes[:-1]), "3")
expect_refusal("a band can only count to 32767", flashes)

# The slowest ripple takes six minutes from corner to corner, and the longest fades three more.
write("seats.csv", ["name,x,y", "near,0,0", "far,254,254"])
slowest = {"at": 0, "color": "#fff", "rise": 60, "hold": 60, "fall": 60, "ripple": {"x": 0, "y": 0, "speed": 0.9766}}
expect_exact(play([slowest]), "2")

# The most pulses, at the fastest tempo and with no gap between them, ride on that ripple.
expect_exact(play([{**slowest, "rise": 0.03, "hold": 0.02, "fall": 0.05, "beat": {"bpm": 600, "count": 10_000}}]), "2")
