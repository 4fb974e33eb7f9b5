#!/usr/bin/env python3
"""Builds random inventories with $PROGRAM, and reads the zone files back as a name server would.

The files have to match a slow model, and keep the rules in NOTES.md when a resolver walks them.
"""
import multiprocessing
import os
import random
import re
import subprocess
from collections import Counter, namedtuple
from ipaddress import ip_address, ip_network
from pathlib import Path

Zone = namedtuple("Zone", "keyword public servers")
Host = namedtuple("Host", "public addresses cards", defaults=[{}])
Alias = namedtuple("Alias", "public target")
Extra = namedtuple("Extra", "keyword name public numbers value")  # The value is a target or a text.

ELSEWHERE = "ns.example.net"
# Each of the last three is short, if the inventory has a host or an alias that it could stand for.
HOSTED = [ELSEWHERE, "xu.edu", "a.cs", "b.ai", "c.lab"]
CDN = ".cdn.example.net"  # It names its services after its customers' own names.
TYPES = {"mail": "MX", "service": "SRV", "text": "TXT"}
DOMAINS = ["u.edu", "cs.u.edu", "ai.cs.u.edu", "physics.u.edu", "u.org", "lab.u.org"]
NETWORKS = {
    "10.0.0.0/8": ["10.in-addr.arpa"],
    "10.1.2.0/23": ["2.1.10.in-addr.arpa", "3.1.10.in-addr.arpa"],
    "10.1.2.0/25": ["0-25.2.1.10.in-addr.arpa"],
    "10.1.2.64/26": ["64-26.2.1.10.in-addr.arpa"],
    "10.1.2.127/32": ["127-32.2.1.10.in-addr.arpa"],
    "172.16.0.0/16": ["16.172.in-addr.arpa"],
    "2001:db8::/32": ["8.b.d.0.1.0.0.2.ip6.arpa"],
    "2001:db8::/127": [ip_address(a).reverse_pointer for a in ("2001:db8::", "2001:db8::1")],
    "2001:db8:a000::/35": ["a.8.b.d.0.1.0.0.2.ip6.arpa", "b.8.b.d.0.1.0.0.2.ip6.arpa"],
}
TOP_ZONES = ["u.edu", "u.org", "10.0.0.0/8", "172.16.0.0/16", "2001:db8::/32"]
# Where a resolver starts. One on campus is told the top zones, and any other asks the registries.
INSIDE_ROOTS = {name for key in TOP_ZONES for name in NETWORKS.get(key, [key])}
OUTSIDE_ROOTS = {"edu", "org", "arpa"}
ADDRESSES = [f"10.1.{c}.{d}" for c in (2, 3, 4) for d in (0, 63, 64, 127, 128)] + [
    "192.0.2.1", "2001:db8::1", "2001:db8:a000::1", "2001:db8:bfff::1", "2001:db8:c000::1",
    "172.16.0.1", "172.17.0.1", "172.32.0.1", "127.0.0.1", "fd00::1"]
UNROUTED = ["10.0.0.0/8", "172.16.0.0/12", "192.168.0.0/16", "100.64.0.0/10", "127.0.0.0/8",
            "169.254.0.0/16", "fc00::/7", "fe80::/10", "::1/128"]


def within(name, domain):
    return name == domain or name.endswith("." + domain)


def closest(domains, name):
    return max((domain for domain in domains if within(name, domain)), key=len, default=None)


def spells(secrets, name):
    return any(f".{secret}." in f".{name}." if "." in secret else within(name, secret) for secret in secrets)


def is_hosted(name):
    return name in HOSTED or name.endswith(CDN)


def zone_names(key):
    return NETWORKS.get(key, [key])


def networks_of(zones, address):
    return [key for key in zones if "/" in key and ip_address(address) in ip_network(key)]


def network_of(zones, address):
    return max(networks_of(zones, address), key=lambda key: ip_network(key).prefixlen, default=None)


def may_go_outside(zones, address):
    if listed := networks_of(zones, address):
        return all(zones[network].public for network in listed)
    return not networks_of(UNROUTED, address)


def address_type(address):
    return "AAAA" if ":" in address else "A"


def generate(rng):
    names = DOMAINS + [f"{label}.{domain}" for label in "abc" for domain in DOMAINS]
    rng.shuffle(names)
    free = rng.sample(ADDRESSES, len(ADDRESSES))
    hosts = {name: Host(rng.random() < 0.7, [free.pop() for _ in range(rng.randint(1, 3))])
             for name in names[:6]}
    zones = {}
    for key in DOMAINS + list(NETWORKS):
        if key in TOP_ZONES or rng.random() < 0.6:
            keyword = "zone" if key in TOP_ZONES else rng.choice(["zone", "department"])
            servers = rng.sample(list(hosts) + [ELSEWHERE], rng.randint(3, 4))
            # With a single server, in the other's domain, two zones may wait for each other.
            others = [name for name in hosts if not within(name, key[-5:])]
            if key in DOMAINS and others and rng.random() < (0.15 if key in TOP_ZONES else 0.5):
                servers = [max(others, key=len)]
            zones[key] = Zone(keyword, rng.random() < 0.92, servers)
    aliases = {}
    for name in [name for name in names[6:11] if name not in zones]:
        targets = names if rng.random() < 0.04 else list(hosts) + list(aliases)
        if rng.random() < 0.15:
            targets = HOSTED if rng.random() < 0.95 else ["hosting"]
        elif rng.random() < 0.1:
            targets = [rng.choice(["", "x", "x."]) + own + CDN for own in [name, *hosts]]
        aliases[name] = Alias(rng.random() < 0.8, rng.choice(targets))
    return zones, with_cards(rng, hosts), aliases


def with_cards(rng, hosts):
    """Fixes about half of the IPv4 addresses to cards, and now and then uses a card twice."""
    return {name: host._replace(cards={address: f"02:00:5e:ab:cd:{rng.randrange(200):02x}"
                                       for address in host.addresses
                                       if ":" not in address and rng.random() < 0.5})
            for name, host in hosts.items()}


def address_words(rng, host):
    def spelled(card):
        return rng.choice([card, card.upper(), card.replace(":", "-")])

    return " ".join(f"{a}={spelled(host.cards[a])}" if a in host.cards else a for a in host.addresses)


def inventory_text(rng, contact, zones, hosts, aliases):
    word = {True: "public", False: "private"}
    lines = [f"contact {contact}"]
    lines += [f"{z.keyword} {key} {word[z.public]} {' '.join(z.servers)}" for key, z in zones.items()]
    lines += [f"host {name} {word[h.public]} {address_words(rng, h)}" for name, h in hosts.items()]
    lines += [f"alias {name} {word[a.public]} {a.target}" for name, a in aliases.items()]
    rng.shuffle(lines)
    return "\n".join(lines)


def end_of(aliases, name):
    for _ in aliases:
        name = aliases[name].target if name in aliases else name
    return name


def secrets_of(zones, hosts, aliases):
    return [name for entries in (zones, hosts, aliases) for key, entry in entries.items()
            if not entry.public for name in zone_names(key)]


def outside_of(zones, hosts, aliases):
    def is_shown(address):
        return may_go_outside(zones, address)

    shown = {name: Host(True, list(filter(is_shown, host.addresses)))
             for name, host in hosts.items() if host.public and any(map(is_shown, host.addresses))}
    return (
        {key: zone._replace(servers=[s for s in zone.servers if s in shown or s == ELSEWHERE])
         for key, zone in zones.items() if zone.public},
        shown,
        {name: Alias(True, end_of(aliases, name)) for name, alias in aliases.items()
         if alias.public and (end_of(aliases, name) in shown or end_of(aliases, name) not in hosts)})


def can_reach(servers, zone, roots, waiting=()):
    """Searches as a resolver does, and gives up on a zone that it's already waiting for."""
    if zone in roots or zone in waiting:
        return zone in roots
    above = closest((set(servers) | roots) - {zone}, zone)
    waiting += (zone,)
    return can_reach(servers, above, roots, waiting) and any(
        server == ELSEWHERE or within(server, above)
        or can_reach(servers, closest(servers, server), roots, waiting)
        for server in servers[zone])


def servers_of(zones):
    return {name: zone.servers for key, zone in zones.items() for name in zone_names(key)}


def is_reachable(zones, roots):
    servers = servers_of(zones)
    return all(servers[zone] and can_reach(servers, zone, roots) for zone in servers)


def is_short(name, zones, hosts, aliases):
    return "." not in name or any(f"{name}.{zone}" in [*hosts, *aliases] for zone in zones)


def may_end_at(end, zones, hosts, aliases):
    return end in hosts or not (closest(zones, end) or is_short(end, zones, hosts, aliases))


def is_valid(contact, zones, hosts, aliases):
    marks = [(name, entry.public) for entries in (zones, hosts, aliases)
             for key, entry in entries.items() for name in zone_names(key)]
    secrets = [name for name, public in marks if not public]
    marks.append((contact.replace("@", ".").lower(), True))
    cards = [card for host in hosts.values() for card in host.cards.values()]
    public_networks = {key: ip_network(key) for key, zone in zones.items() if zone.public and "/" in key}
    single = [key for key, network in public_networks.items() if network.num_addresses == len(zone_names(key))]
    told = [alias.target for alias in outside_of(zones, hosts, aliases)[2].values()]
    return (all(may_end_at(end_of(aliases, name), zones, hosts, aliases) for name in aliases)
            and len(set(cards)) == len(cards)
            and not any(public and closest(secrets, name) for name, public in marks)
            and not any(spells(secrets, name) for name in told + [contact.replace("@", ".").lower()])
            and not any(networks_of(single, a) for h in hosts.values() if not h.public for a in h.addresses)
            and all(zones[key].public for network in public_networks.values()
                    for key in networks_of(zones, network[0]) if key in networks_of(zones, network[-1]))
            and is_reachable(zones, INSIDE_ROOTS)
            and is_reachable(outside_of(zones, hosts, aliases)[0], OUTSIDE_ROOTS))


def model(zones, hosts, aliases):
    """Returns a view's records, each as (zone, name, type, value)."""
    servers = servers_of(zones)
    owned = [(name, "NS", server) for name in servers for server in servers[name]]
    owned += [(name, "CNAME", end_of(aliases, name)) for name in aliases]
    for name, host in hosts.items():
        for address in host.addresses:
            owned.append((name, address_type(address), address))
            usual, network = ip_address(address).reverse_pointer, network_of(zones, address)
            if network and "-" in NETWORKS[network][0].split(".")[0]:
                moved = f"{address.split('.')[-1]}.{NETWORKS[network][0]}"
                owned += [(usual, "CNAME", moved), (moved, "PTR", name)]
            elif network:
                owned.append((usual, "PTR", name))
    records = {(closest(servers, record[0]), *record) for record in owned}
    for name in servers:
        if above := closest(set(servers) - {name}, name):
            records |= {(above, name, "NS", server) for server in servers[name]}
    for zone, _, kind, server in list(records):
        if kind == "NS" and within(server, zone):
            records |= {(zone, server, address_type(a), a) for a in hosts[server].addresses}
    return records


def generate_extras(rng, hosts, aliases):
    def name():
        return rng.choice(DOMAINS + list(hosts) + list(aliases)[:1])

    def target():
        if rng.random() < 0.1:
            return name() + CDN
        return rng.choice(list(hosts) + list(aliases) + [ELSEWHERE] if rng.random() < 0.95 else DOMAINS + ["a.cs", "a"])

    def piece():
        address = rng.choice(ADDRESSES)
        word = rng.choice([name(), f"ip6:{address}" if ":" in address else address, "7 ; serial",
                           "".join(rng.choices('x"\\#;() ', k=rng.choice([1, 255, 300])))])
        return rng.choice(["", "", "x", "x..", "a:"]) + rng.choice([word, word.upper()]) + rng.choice(["", ".", "/8", CDN])

    extras, owner = [], name()
    for keyword in rng.choices(list(TYPES), k=rng.randint(1, 4)):
        owner, public = rng.choice([owner, name()]), rng.random() < 0.7
        if keyword == "mail":
            extras.append(Extra(keyword, owner, public, rng.choice(["0", "65535"]), target()))
        elif keyword == "service":
            extras.append(Extra(keyword, f"_a._tcp.{owner}", public, rng.choice(["0 1 2", "2 1 0"]), target()))
        else:
            text = " ".join(piece() for _ in range(rng.randint(1, 2)))
            extras.append(Extra(keyword, rng.choice(["", "_a."]) + owner, public, "", text))
    if rng.random() < 0.05:
        extras.append(extras[0]._replace(public=False))
    return extras


def extra_lines(extras):
    def value(extra):
        return '"' + re.sub(r'(["\\])', r"\\\1", extra.value) + '"' if extra.keyword == "text" else extra.value

    return "".join(f"{e.keyword} {e.name} {'public' if e.public else 'private'} {e.numbers} {value(e)}\n"
                   for e in extras)


def extra_record(extra, zones, _hosts, aliases):
    value = extra.value if extra.keyword == "text" else f"{extra.numbers} {end_of(aliases, extra.value)}"
    return closest(zones, extra.name), extra.name, TYPES[extra.keyword], value


def shown_extras(extras, zones, hosts, aliases):
    hidden = hosts.keys() - outside_of(zones, hosts, aliases)[1].keys()
    return [e for e in extras if e.public and (e.keyword == "text" or end_of(aliases, e.value) not in hidden)]


def refusals(extras, zones, hosts, aliases):
    """Yields the line and the reason for each refusal."""
    secrets = secrets_of(zones, hosts, aliases)
    hidden = {a for h in hosts.values() if not h.public for a in h.addresses}
    hidden |= {a for a in ADDRESSES if not may_go_outside(zones, a)}
    records = [extra_record(extra, zones, hosts, aliases) for extra in extras]
    served = [e.name for e in shown_extras(extras, zones, hosts, aliases) if e.keyword == "mail"]
    for line, (keyword, name, public, _, value) in enumerate(extras, 1):
        reasons = {"alias": name in aliases,
                   "repeat": records[line - 1] in records[:line - 1],
                   "private name": public and closest(secrets, name),
                   "astray": public and keyword == "mail" and name not in served}
        if keyword == "text" and public:
            words = [run.strip(".") for run in re.findall(r"[-\w.]+", value.lower())]
            reasons["word"] = any(spells(secrets, word) for word in words)
            reasons["address"] = hidden & set(words)
            reasons["ip6"] = hidden & set(re.findall(r"ip6:([0-9a-f:]+)", value.lower()))
        elif keyword != "text" and value not in hosts and value not in aliases:
            reasons["no target"] = closest(zones, value)
            reasons["short target"] = is_short(value, zones, hosts, aliases)
        if keyword != "text" and public and end_of(aliases, value) not in hosts:
            reasons["private target"] = spells(secrets, end_of(aliases, value))
        yield from ((line, reason) for reason, applies in reasons.items() if applies)


def read_text(value):
    string = r'"((?:[^"\\]|\\["\\])+)"'
    assert re.fullmatch(f"{string}( {string})*", value)
    *full, last = [re.sub(r"\\(.)", r"\1", escaped) for escaped in re.findall(string, value)]
    assert all(len(part) == 255 for part in full) and len(last) <= 255
    return "".join(full) + last


def read_view(folder, contact):
    records = []
    for path in folder.rglob("*.zone"):
        heading, body = path.read_text().split(")\n")
        zone = heading.split("$ORIGIN ")[1].split(".\n")[0]
        primary, mailbox = heading.split(" SOA ")[1].split(". ")[:2]
        assert mailbox == contact.replace("@", ".")
        for owner, _, kind, value in (line.split(maxsplit=3) for line in body.splitlines()):
            assert value.endswith(".") == (kind not in ("A", "AAAA", "TXT"))
            value = read_text(value) if kind == "TXT" else value.rstrip(".")
            records.append((zone, zone if owner == "@" else f"{owner}.{zone}", kind, value))
        assert (zone, zone, "NS", primary) in records
    return records


def resolve(records, name):
    """Follows delegations down from the top zone, and returns the (type, value) pairs at a name."""
    zone = min((z for z, _, _, _ in records if within(name, z)), key=len)
    while cuts := [(n, v) for z, n, kind, v in records
                   if z == zone and kind == "NS" and n != zone and within(name, n)]:
        assert len({cut for cut, _ in cuts}) == 1, "one delegation hides another"
        for _, server in cuts:
            if within(server, zone):
                assert any(r[:2] == (zone, server) and r[2] in ("A", "AAAA") for r in records)
        zone = cuts[0][0]
    return [(kind, value) for z, n, kind, value in records if (z, n) == (zone, name)]


def reverse_lookup(records, address):
    name = ip_address(address).reverse_pointer
    found = resolve(records, name) if closest([r[0] for r in records], name) else []
    if any(zone == name for zone, *_ in records):  # A zone of one address has its NS records there too.
        found = [(kind, value) for kind, value in found if kind != "NS"]
    return resolve(records, found[0][1]) if found and found[0][0] == "CNAME" else found


def check_rules(records):
    pointers = 0
    for address in ADDRESSES:
        for kind, host in reverse_lookup(records, address):
            assert kind == "PTR" and (address_type(address), address) in resolve(records, host)
            pointers += 1
    assert pointers == sum(kind == "PTR" for _, _, kind, _ in records)
    for _, name, kind, target in records:
        if kind == "CNAME":
            assert resolve(records, name) == [("CNAME", target)]
            if not is_hosted(target):
                kinds = {kind for kind, _ in resolve(records, target)}
                assert kinds & {"A", "AAAA", "PTR"} and "CNAME" not in kinds
        elif kind in ("MX", "SRV"):
            assert (kind, target) in resolve(records, name)
            host = target.split()[-1]
            if closest(DOMAINS, host):
                assert {kind for kind, _ in resolve(records, host)} & {"A", "AAAA"}


def check_privacy(files, zones, hosts, aliases):
    """Looks for secrets in the outside files' names and whole text, as well as in their records."""
    words = set()
    for path, text in outside_files(files).items():
        zone = path.stem
        words |= {zone} | {word.lower().rstrip(".") for word in text.split()}
        words |= {f"{line.split()[0]}.{zone}" for line in text.splitlines()}
    secrets = secrets_of(zones, hosts, aliases)
    assert not any(spells(secrets, word) for word in words)
    for host in hosts.values():
        for address in host.addresses:
            if not host.public or not may_go_outside(zones, address):
                assert not words & {address, ip_address(address).reverse_pointer}


def check_fixed_addresses(text, hosts, zones, records):
    """The list has each card once, at an address that the inside zones give to the same host."""
    declaration = (r"host (\S+)-(\w+) {\n  hardware ethernet (\S+);\n  fixed-address (\S+);\n"
                   r'  option host-name "(\S+)";\n}\n')
    assert re.fullmatch(r"#.*\n", re.sub(declaration, "", text))
    found = re.findall(declaration, text)
    assert sorted((name, address, card) for name, _, card, address, _ in found) == sorted(
        (name, address, card) for name, host in hosts.items() for address, card in host.cards.items())
    for name, suffix, card, address, short_name in found:
        assert suffix == card.replace(":", "") and short_name == name.split(".")[0]
        assert ("A", address) in resolve(records, name)
        assert reverse_lookup(records, address) == ([("PTR", name)] if network_of(zones, address) else [])


def read_files():
    return {path: path.read_text() for path in Path("zones").rglob("*.zone")}


def outside_files(files):
    return {path: text for path, text in files.items() if "outside" in path.parts}


last_serials = {}  # Of each zone that any build has written, by its view and its name


def check_serials(before, after, wanted):
    """A secondary server has the last version that it saw, however many builds ago that was."""
    def by_zone(files):
        split = {(path.parts[1], path.name): re.split(r"(\d+) ; serial\n", text) for path, text in files.items()}
        return {zone: (int(serial), start + end) for zone, (start, serial, end) in split.items()}

    last = by_zone(before)
    for zone, (serial, text) in by_zone(after).items():
        if zone not in last_serials:
            assert serial == wanted
        elif zone in last and text == last[zone][1]:
            assert serial == last[zone][0]
        else:
            assert 0 < (serial - last_serials[zone]) % 2**32 < 2**31, f"{zone} has gone back"
        last_serials[zone] = serial


def build(rng, text):
    """Builds over whatever the last inventory left, with a clock that jumps about."""
    Path("hosts").write_text(text)
    before, wanted = read_files(), rng.randrange(2**32)
    run = subprocess.run([os.environ["PROGRAM"], "build", "hosts", "zones", "--serial", str(wanted)],
                         capture_output=True)
    after = read_files()
    assert run.returncode == 0 or after == before
    check_serials(before, after, wanted)
    return run, after


outcomes = Counter()  # Of the builds with mail, service and text lines


def check_extras(rng, contact, inside, text, extras):
    """Puts these lines ahead of a valid inventory's text."""
    def lines_with(message):
        return {int(line) for line in re.findall(rf"hosts:(\d+): {message}", run.stderr.decode())}

    run, files = build(rng, extra_lines(extras) + text)
    refused = list(refusals(extras, *inside))
    assert run.returncode == (1 if refused else 0), (run.stderr, refused)
    if refused:
        # Errors come a stage at a time, so some may not show yet.
        assert set() < lines_with("error") <= {line for line, _ in refused}, (run.stderr, refused)
        outcomes[refused[0][1]] += len(refused) == 1
        return

    shown = shown_extras(extras, *inside)
    withheld = {line for line, extra in enumerate(extras, 1) if extra.public and extra not in shown}
    assert lines_with("warning: this record") == withheld
    outcomes["withheld" if withheld else "built"] += 1
    for folder, view, listed in [("inside", inside, extras), ("outside", outside_of(*inside), shown)]:
        records = read_view(Path("zones", folder), contact)
        assert sorted(records) == sorted(model(*view) | {extra_record(extra, *inside) for extra in listed})
        check_rules(records)
    check_privacy(files, *inside)

    # It doesn't change a byte outside to delete the lines that stay inside, and shuffle the rest.
    run, without_secrets = build(rng, extra_lines(rng.sample(shown, len(shown))) + text)
    assert run.returncode == 0 and outside_files(without_secrets) == outside_files(files), run.stderr


PARTS = 3  # They run side by side, each in a folder of its own.


def try_inventories(part):
    os.mkdir(f"part{part}")
    os.chdir(f"part{part}")
    built = loops = hosted = 0
    for seed in range(part, 3000, PARTS):
        rng = random.Random(seed)
        zones, hosts, aliases = inside = generate(rng)
        outside = outside_of(*inside)
        contact = rng.choice(["dns@example.net", "dns@example.net", "dns@u.edu", "A@u.edu", "a@u.edu" + CDN])
        text = inventory_text(rng, contact, *inside)
        extras = []
        try:
            run, files = build(rng, text)
            assert run.returncode == (0 if is_valid(contact, *inside) else 1), run.stderr
            loops += b"can't be reached" in run.stderr
            if run.returncode != 0:
                continue
            built += 1
            hosted += any(is_hosted(alias.target) for alias in aliases.values())
            for folder, view in [("inside", inside), ("outside", outside)]:
                records = read_view(Path("zones", folder), contact)
                assert sorted(records) == sorted(model(*view))
                check_rules(records)
            check_privacy(files, *inside)
            check_fixed_addresses(Path("zones/dhcpd-hosts.conf").read_text(), hosts, zones,
                                  read_view(Path("zones/inside"), contact))

            # Deleting all that's private doesn't change a byte outside, so the outside can't depend on it.
            run, without_secrets = build(rng, inventory_text(rng, contact, *outside))
            assert run.returncode == 0 and outside_files(without_secrets) == outside_files(files), run.stderr

            for _ in range(3):
                extras = generate_extras(rng, *inside[1:])
                check_extras(rng, contact, inside, text, extras)
        except Exception:
            print(f"seed {seed}:\n{extra_lines(extras)}{text}")
            raise
    return built, loops, hosted, outcomes


with multiprocessing.get_context("fork").Pool(PARTS, maxtasksperchild=1) as pool:
    *counts, parts = zip(*pool.map(try_inventories, range(PARTS), chunksize=1))
built, loops, hosted = map(sum, counts)
outcomes = sum(parts, Counter())
print(f"{built} of 3000 inventories were valid, and {loops} had zones that wait for each other")
print(f"{hosted} of the valid ones had an alias of a hosted service")
assert built >= 300 and loops >= 20 and hosted >= 50
print(f"With mail, service and text lines: {dict(outcomes)}")
assert outcomes["built"] >= 300 and len(+outcomes) == 12, "each refusal has to be the only one, some time"
