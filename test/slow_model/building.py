"""Runs one build after another with $PROGRAM in the working folder, and checks their serials."""
import os
import re
import subprocess
from pathlib import Path

from .reading import read_files

last_serials = {}  # Of each zone that any build has written, by its view and its name


def check_serials(before, after, wanted):
    """A secondary server has the last version that it saw, however many builds ago that was."""
    def by_zone(files):
        split = {(path.parts[1], path.name): re.split(r"(\d+) ; serial\n", text) for path, text in files.items()}
        return {zone: (int(serial), start + end) for zone, (start, serial, end) in split.items()}

    last = by_zone(before)
    for zone, (serial, text) in by_zone(after).items():
        if zone not in last_serials:
            assert serial == wanted
        elif zone in last and text == last[zone][1]:
            assert serial == last[zone][0]
        else:
            assert 0 < (serial - last_serials[zone]) % 2**32 < 2**31, f"{zone} has gone back"
        last_serials[zone] = serial


def build(rng, text):
    """Builds over whatever the last inventory left, with a clock that jumps about."""
    Path("hosts").write_text(text)
    before, wanted = read_files(), rng.randrange(2**32)
    run = subprocess.run([os.environ["PROGRAM"], "build", "hosts", "zones", "--serial", str(wanted)],
                         capture_output=True)
    after = read_files()
    assert run.returncode == 0 or after == before
    check_serials(before, after, wanted)
    return run, after
