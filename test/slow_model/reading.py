"""Reads a build's files as a name server would, and looks names up in them as a resolver would."""
import re
from ipaddress import ip_address
from pathlib import Path

from .campus import closest, within


def read_files():
    return {path: path.read_text() for path in Path("zones").rglob("*.zone")}


def outside_files(files):
    return {path: text for path, text in files.items() if "outside" in path.parts}


def read_text(value):
    string = r'"((?:[^"\\]|\\["\\])+)"'
    assert re.fullmatch(f"{string}( {string})*", value)
    *full, last = [re.sub(r"\\(.)", r"\1", escaped) for escaped in re.findall(string, value)]
    assert all(len(part) == 255 for part in full) and len(last) <= 255
    return "".join(full) + last


def read_view(folder, contact):
    records = []
    for path in folder.rglob("*.zone"):
        heading, body = path.read_text().split(")\n")
        zone = heading.split("$ORIGIN ")[1].split(".\n")[0]
        primary, mailbox = heading.split(" SOA ")[1].split(". ")[:2]
        assert mailbox == contact.replace("@", ".")
        for owner, _, kind, value in (line.split(maxsplit=3) for line in body.splitlines()):
            assert value.endswith(".") == (kind not in ("A", "AAAA", "TXT"))
            value = read_text(value) if kind == "TXT" else value.rstrip(".")
            records.append((zone, zone if owner == "@" else f"{owner}.{zone}", kind, value))
        assert (zone, zone, "NS", primary) in records
    return records


def resolve(records, name):
    """Follows delegations down from the top zone, and returns the (type, value) pairs at a name."""
    zone = min((z for z, _, _, _ in records if within(name, z)), key=len)
    while cuts := [(n, v) for z, n, kind, v in records
                   if z == zone and kind == "NS" and n != zone and within(name, n)]:
        assert len({cut for cut, _ in cuts}) == 1, "one delegation hides another"
        for _, server in cuts:
            if within(server, zone):
                assert any(r[:2] == (zone, server) and r[2] in ("A", "AAAA") for r in records)
        zone = cuts[0][0]
    return [(kind, value) for z, n, kind, value in records if (z, n) == (zone, name)]


def reverse_lookup(records, address):
    name = ip_address(address).reverse_pointer
    found = resolve(records, name) if closest([r[0] for r in records], name) else []
    if any(zone == name for zone, *_ in records):  # A zone of one address has its NS records there too.
        found = [(kind, value) for kind, value in found if kind != "NS"]
    return resolve(records, found[0][1]) if found and found[0][0] == "CNAME" else found
