#!/usr/bin/env python3
"""Builds into folders with random permissions on a real disk. They have to stay as they were.

A build may only refuse a folder where README.md says so, and then changes nothing.
"""
import errno
import os
import random
import shutil
import struct
import subprocess
from collections import Counter
from pathlib import Path

ACCESS, DEFAULT = "system.posix_acl_access", "system.posix_acl_default"
IS_ROOT = os.geteuid() == 0
GROUPS = [os.getegid()] + ([53] if IS_ROOT else os.getgroups())
Path("hosts").write_text("contact dns@example.edu\nzone example.edu public ns.example.net\n")


def build(folder, umask=0o022):
    return subprocess.run([os.environ["PROGRAM"], "build", "hosts", folder], capture_output=True, umask=umask)


def permissions(path):
    stat = path.stat()
    return stat.st_mode & 0o7777, stat.st_uid, stat.st_gid, {name: os.getxattr(path, name) for name in os.listxattr(path)}


def snapshot(top):
    return {path: (path.stat().st_ino, permissions(path)) for path in top.rglob("*")}


def add_list(rng, path, name):
    """Does what setfacl would, if the disk has access lists."""
    nobody = 2**32 - 1
    entries = [(1, 7, nobody), (2, rng.randrange(8), rng.randrange(50, 60)), (4, rng.randrange(8), nobody),
               (16, rng.randrange(8), nobody), (32, rng.randrange(8), nobody)]
    try:
        os.setxattr(path, name, struct.pack("<I", 2) + b"".join(struct.pack("<HHI", *e) for e in entries))
    except OSError as error:
        if error.errno != errno.EOPNOTSUPP:
            raise


outcomes = Counter()
for seed in range(400):
    rng = random.Random(seed)
    parent = Path(f"parent{seed}")
    name = "z" * rng.choice([1] * 18 + [238, 239])
    folder = parent / name
    folder.mkdir(parents=True)
    if rng.random() < 0.7:
        assert build(folder).returncode == 0 or len(name) > 238

    # A new folder would get its group and its lists from the parent.
    os.chown(parent, -1, rng.choice(GROUPS))
    parent.chmod(rng.choice([0o755, 0o2755]))
    if rng.random() < 0.3:
        add_list(rng, parent, DEFAULT)
    if rng.random() < 0.2 and len(name) <= 238:  # What a killed build left, restored from a backup
        (parent / f".partial-tree-of-{name}/.partial-tree-1/inside").mkdir(parents=True)
    os.chown(folder, -1, rng.choice(GROUPS))
    for kind in (ACCESS, DEFAULT):
        if rng.random() < 0.4:
            add_list(rng, folder, kind)
    mode = rng.choice([0o700, 0o750, 0o755, 0o770, 0o2750, 0o1777, rng.randrange(0o10000)])
    folder.chmod(mode if IS_ROOT else mode | 0o700)

    umask = rng.choice([0, 0o002, 0o022, 0o027, 0o077])
    fresh = parent / "fresh"
    assert build(fresh, umask).returncode == 0
    before, (mode, _, group, _) = snapshot(parent), permissions(folder)
    is_refused = len(name) > 238 or (group != fresh.stat().st_gid and mode >> 3 & 7 != mode & 7)
    run = build(folder, umask)
    assert run.returncode == (2 if is_refused else 0), (seed, oct(mode), run.stderr)
    assert permissions(folder) == before[folder][1], (seed, permissions(folder), before[folder][1])
    if is_refused:
        assert snapshot(parent) == before, seed
    else:
        # What's inside is as in a first build.
        for path in fresh.rglob("*"):
            assert permissions(folder / path.relative_to(fresh)) == permissions(path), (seed, path)
    outcomes[run.returncode] += 1
    shutil.rmtree(parent)
print(f"{outcomes[0]} folders were kept, and {outcomes[2]} refused")
assert outcomes[0] >= 200 and outcomes[2] >= 10
