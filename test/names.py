#!/usr/bin/env python3
"""Whatever names `check` accepts, `build` has to write, retire and bring back, on a real disk."""
import os
import shutil
import subprocess
from pathlib import Path

BASE = "contact dns@example.net\nzone edu public ns.example.net\n"
# Every place where a name can stand
FORMS = [
    BASE + "zone {} public ns.example.net",
    BASE + "department {} public ns.example.net",
    BASE + "host {} public 192.0.2.1=02:00:5e:00:00:01",
    BASE + "alias {} public www.edu\nhost www.edu public 192.0.2.1",
    BASE + "department cs.edu public {0}\nhost {0} public 192.0.2.1",
    BASE.replace("dns@example.net", "d@{}"),
    BASE + "mail {0} public 10 {0}\nhost {0} public 192.0.2.1",
    BASE + "service _a._b.{} public 0 0 1 a.example.net",
    BASE + 'text {} public "a"',
]
LONGEST = [250, 250, 253, 253, 253, 251, 253, 247, 253]
# Words that mean something to a file system, or in the folder
ODD_NAMES = ["con.edu", "nul.edu", "departments.edu", "a.zone.edu", "a.last.edu", "0.edu"]


def name_of_size(size):
    return f"{'a' * 63}." * 3 + "b" * (size - 196) + ".edu"


def run(*args):
    return subprocess.run([os.environ["PROGRAM"], *args], capture_output=True).returncode


def is_accepted(text):
    Path("hosts").write_text(text)
    shutil.rmtree("zones", ignore_errors=True)
    checked = run("check", "hosts")
    built = [run("build", inventory, "zones") for inventory in ("hosts", "hosts", "base", "base", "hosts")]
    assert checked in (0, 1) and built == [checked, checked, 0, 0, checked], (checked, built, text)
    return checked == 0


Path("base").write_text(BASE)
for form, longest in zip(FORMS, LONGEST):
    for name in ODD_NAMES + [name_of_size(size) for size in range(247, 256)]:
        for dot in ("", "."):
            assert is_accepted(form.format(name + dot)) == (len(name) <= longest), form.format(name)
