"""What the scripts share: running the built program, and reading the files that it writes."""
import csv
import os
import subprocess


def command(*arguments):
    return [os.environ["PROGRAM"], *arguments]


def run(*arguments, exit_code=0, timeout=120):
    """Returns the finished run, which has to have ended with this code."""
    result = subprocess.run(command(*arguments), capture_output=True, text=True, timeout=timeout)
    assert result.returncode == exit_code, (arguments, result.returncode, result.stderr)
    return result


def read(path):
    with open(path, "rb") as file:
        return file.read()


def rows(path):
    with open(path, newline="") as file:
        return list(csv.DictReader(file))


def gif_overlays(path):
    """Walks a whole GIF, and returns for each frame whether it lets the one before show through."""
    data, at, overlays, frame_count = read(path), 13, [], 0
    assert data[:6] == b"GIF89a"
    while data[at] != 0x3B:
        assert data[at] in (0x21, 0x2C)
        if data[at : at + 2] == b"\x21\xf9":
            overlays.append(data[at + 3] & 1 == 1)
        frame_count += data[at] == 0x2C
        at += 2 if data[at] == 0x21 else 10 + 768 + 1
        while data[at]:
            at += data[at] + 1
        at += 1
    assert at == len(data) - 1 and len(overlays) == frame_count
    return overlays
