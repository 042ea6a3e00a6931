#!/usr/bin/env python3
"""Stops real runs while they're writing, and looks at what they leave in the folder."""
import fcntl
import json
import os
import pathlib
import shutil
import signal
import subprocess
import sys
import time

from support import command, run

STOPS = [signal.SIGINT, signal.SIGTERM, signal.SIGHUP]
HALL = ["seats.csv", "transmitters.csv"]
OUT = ["--out", "out"]
LONG_PLAY = ["play", *HALL, "beat.json", "--raw"]


def hidden():
    return {name for name in os.listdir("out") if name.startswith(".")}


def start_writing(arguments, name):
    """Returns a run that's paused in the middle of saving this file."""
    before = hidden()

    # Linux pauses the run at each write to the folder, so even the briefest save is caught.
    folder = os.open("out", os.O_RDONLY)
    fcntl.fcntl(folder, fcntl.F_SETSIG, signal.SIGSTOP)
    fcntl.fcntl(folder, fcntl.F_NOTIFY, fcntl.DN_MODIFY | fcntl.DN_MULTISHOT)
    process = subprocess.Popen(
        command(*arguments, *OUT),
        stdout=subprocess.DEVNULL,
        stderr=subprocess.PIPE,
        preexec_fn=lambda: fcntl.fcntl(folder, fcntl.F_SETOWN, os.getpid()),
    )
    started.append(process)
    while os.waitid(os.P_PID, process.pid, os.WSTOPPED | os.WEXITED).si_code == os.CLD_STOPPED:
        if any(name in each and os.path.getsize(f"out/{each}") > 0 for each in hidden() - before):
            os.close(folder)
            return process
        process.send_signal(signal.SIGCONT)
    raise AssertionError(f"{arguments} never wrote {name}")


def contents():
    return {name: pathlib.Path("out", name).read_bytes() for name in os.listdir("out")}


def empty_folder():
    shutil.rmtree("out")
    os.mkdir("out")


def stop(process, sign):
    process.send_signal(sign)
    process.send_signal(signal.SIGCONT)
    _, errors = process.communicate(timeout=10)
    assert process.returncode == -sign and errors == b"", (sign, process.returncode, errors)


def check_long_play():
    for sign in STOPS:
        process = start_writing(LONG_PLAY, "show.gif")
        process.send_signal(signal.SIGCONT)
        time.sleep(0.3)
        stop(process, sign)
        assert sorted(os.listdir("out")) == ["broadcast.csv", "groups.csv", "groups.gif"], (sign, hidden())

    stop(start_writing(LONG_PLAY, "show.gif"), signal.SIGKILL)
    assert len(hidden()) == 2
    run("play", *HALL, "show.json", "--to", "1", *OUT)
    assert not hidden(), hidden()


def check_every_file(arguments):
    """Stops a command at each file that it writes. What's left is just whole results."""
    empty_folder()
    run(*arguments, *OUT)
    whole = contents()
    for name in whole:
        for sign in (*STOPS, signal.SIGKILL):
            empty_folder()
            stop(start_writing(arguments, name), sign)
            if sign == signal.SIGKILL:
                assert hidden()
                run("survey", *HALL, *OUT)
                if arguments[0] == "sample":
                    for result in ("groups.csv", "groups.gif"):
                        os.remove(f"out/{result}")
            assert contents().items() <= whole.items(), (arguments, name, sign, hidden())


def check_others_are_left_alone():
    """Three runs write at once and two are killed, in a folder with results and other people's files."""
    empty_folder()
    run("play", *HALL, "show.json", "--raw", "--to", "1", *OUT)
    for name in ("notes.txt", ".notes", ".show.gif.mine.saving~", ".notes.txt.0123456789abcdef.saving~"):
        pathlib.Path("out", name).write_text("mine")
    before, theirs = contents(), hidden()
    first = start_writing(LONG_PLAY, "show.gif")
    hidden_by_first = hidden()
    going = start_writing([*LONG_PLAY, "--to", "10"], "show.gif")
    in_use = hidden() - hidden_by_first
    stop(start_writing(LONG_PLAY, "show.gif"), signal.SIGKILL)
    stop(first, signal.SIGKILL)
    assert len(hidden() - theirs) == 6 and len(in_use) == 2, hidden()

    run("compile", *HALL, "show.json", *OUT)
    assert hidden() == theirs | in_use, hidden()
    assert before.items() <= contents().items()
    going.send_signal(signal.SIGCONT)
    assert going.wait(timeout=120) == 0 and hidden() == theirs
    assert os.path.getsize("out/frames.rgb") == 10 * len(before["frames.rgb"])


if not hasattr(fcntl, "F_NOTIFY"):
    pathlib.Path(os.environ["SKIP_FILE"]).write_text("only Linux can pause a run as it writes")
    sys.exit()

# A program inherits the signals that its parent ignores.
for each in STOPS:
    signal.signal(each, signal.SIG_DFL)
run("sample", "--seats", "80000", "--out", ".")
ripple = {"at": 0, "color": "#0af", "rise": 0.05, "fall": 0.3, "ripple": {"x": 0, "y": 0, "speed": 50}}
with open("beat.json", "w") as file:
    json.dump({"cues": [{**ripple, "beat": {"bpm": 128, "count": 640}}]}, file)

os.mkdir("out")
started = []
try:
    check_long_play()
    check_every_file(["sample", "--seats", "80000"])
    check_every_file(["survey", *HALL])
    check_every_file(["compile", *HALL, "show.json"])
    check_every_file(["play", *HALL, "show.json", "--raw", "--to", "1"])
    check_others_are_left_alone()
finally:
    for each in started:
        each.kill()
