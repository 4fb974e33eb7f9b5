#!/usr/bin/env python3
"""Builds a large campus with $PROGRAM: 100,000 devices, 200 departments and one long alias chain.

Each hundred devices have a hosted service, a mail line, a service line and a text of 4,000
characters.
"""
import os
import subprocess
import sys
from pathlib import Path

count = int(sys.argv[1]) if len(sys.argv) > 1 else 100_000
lines = ["contact dns@u.edu"]
lines += [f"zone {zone} public ns.example.net" for zone in ("u.edu", "10.0.0.0/8", "2001:db8::/32")]
for d in range(200):
    lines.append(f"department d{d}.u.edu public ns.d{d}.u.edu")
    lines.append(f"department 10.0.{d}.64/26 public ns.d{d}.u.edu")
    lines.append(f"host ns.d{d}.u.edu public 10.255.{d}.1")
for i in range(count):
    a, b, c = i.to_bytes(3, "big")
    lines.append(f"host h{i}.d{i % 200}.u.edu {'private' if i % 2 else 'public'} "
                 f"10.{a}.{b}.{c}=02:00:00:{a:02x}:{b:02x}:{c:02x} 2001:db8::{a:x}:{b:x}:{c:x}")
    lines.append(f"alias a{i}.u.edu public " + (f"a{i + 1}.u.edu" if i + 1 < count else "h0.d0.u.edu"))
for i in range(0, count, 100):
    lines.append(f"alias s{i}.u.edu public s{i}.example.net")
    lines.append(f"mail h{i}.d{i % 200}.u.edu public 10 a{i}.u.edu")
    lines.append(f"service _s{i}._tcp.u.edu public 0 0 1 a{i}.u.edu")
    lines.append(f'text _t{i}.u.edu public "{"a:h0.d0.u.edu 10.0.0.2 ip6:2001:db8::22 " * 100}"')
Path("hosts").write_text("\n".join(lines))


def build():
    subprocess.run([os.environ["PROGRAM"], "build", "hosts", "zones"], check=True)
    return {path: path.read_text() for path in Path("zones").rglob("*") if path.is_file()}


def records(files, view, kind):
    return sum(text.count(f" IN {kind} ") for path, text in files.items() if view in path.parts)


files = build()
assert records(files, "inside", "PTR") == 2 * count + 200
assert records(files, "outside", "PTR") == count + 200
assert {records(files, "outside", kind) for kind in ("MX", "SRV", "TXT")} == {len(range(0, count, 100))}
assert files[Path("zones/outside/u.edu.zone")].count(" CNAME h0.d0.u.edu.\n") == count
assert all(f" CNAME s{i}.example.net.\n" in files[Path("zones/outside/u.edu.zone")] for i in range(0, count, 100))
assert files[Path("zones/dhcpd-hosts.conf")].count("fixed-address") == count
assert build() == files, "a second build changed something"
