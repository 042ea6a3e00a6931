#!/usr/bin/env python3
"""Stops real runs while they're writing, and looks at what they leave in the folder."""
import json
import os
import signal
import subprocess
import time

STOPS = [signal.SIGINT, signal.SIGTERM, signal.SIGHUP]
HALL = ["seats.csv", "transmitters.csv"]
LONG_PLAY = ["play", *HALL, "beat.json", "--raw"]


def command(arguments):
    return [os.environ["PROGRAM"], *arguments, "--out", "out"]


def run(*arguments):
    subprocess.run(command(arguments), check=True, timeout=120, stdout=subprocess.DEVNULL)


def hidden():
    return {name for name in os.listdir("out") if name.startswith(".")}


def start_writing(arguments, name):
    """Returns a run that's paused with a new unfinished file for this name, or None if it finished first."""
    before = hidden()
    process = subprocess.Popen(command(arguments), stdout=subprocess.DEVNULL, stderr=subprocess.PIPE)
    started.append(process)
    while process.poll() is None:
        if any(name in each for each in hidden() - before):
            process.send_signal(signal.SIGSTOP)
            return process
    return None


def stop(process, sign):
    process.send_signal(sign)
    process.send_signal(signal.SIGCONT)
    _, errors = process.communicate(timeout=10)
    assert process.returncode == -sign and errors == b"", (sign, process.returncode, errors)


def check_long_play():
    for sign in STOPS:
        process = start_writing(LONG_PLAY, "show.gif")
        process.send_signal(signal.SIGCONT)
        time.sleep(0.3)
        stop(process, sign)
        assert sorted(os.listdir("out")) == ["broadcast.csv", "groups.csv", "groups.gif"], (sign, hidden())

    stop(start_writing(LONG_PLAY, "show.gif"), signal.SIGKILL)
    assert len(hidden()) == 2
    run("play", *HALL, "show.json", "--to", "1")
    assert not hidden(), hidden()


# A program inherits the signals that its parent ignores.
for each in STOPS:
    signal.signal(each, signal.SIG_DFL)
subprocess.run([os.environ["PROGRAM"], "sample", "--seats", "80000", "--out", "."], check=True, timeout=120)
ripple = {"at": 0, "color": "#0af", "rise": 0.05, "fall": 0.3, "ripple": {"x": 0, "y": 0, "speed": 50}}
with open("beat.json", "w") as file:
    json.dump({"cues": [{**ripple, "beat": {"bpm": 128, "count": 640}}]}, file)

os.mkdir("out")
started = []
try:
    check_long_play()
finally:
    for each in started:
        each.kill()
