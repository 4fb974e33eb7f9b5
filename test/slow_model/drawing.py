"""Draws random inventories, valid or not, and writes them as text."""
import re

from .campus import (ADDRESSES, CDN, DOMAINS, ELSEWHERE, HOSTED, NETWORKS, TOP_ZONES, TYPES,
                     Alias, Extra, Host, Zone, closest)


def generate(rng):
    names = DOMAINS + [f"{label}.{domain}" for label in "abc" for domain in DOMAINS]
    rng.shuffle(names)
    free = rng.sample(ADDRESSES, len(ADDRESSES))
    hosts = {name: Host(rng.random() < 0.7, [free.pop() for _ in range(rng.randint(1, 3))])
             for name in names[:6]}
    zones = {}
    for key in DOMAINS + list(NETWORKS):
        if key in TOP_ZONES or rng.random() < 0.6:
            keyword = "zone" if key in TOP_ZONES else rng.choice(["zone", "department"])
            servers = rng.sample(list(hosts) + [ELSEWHERE], rng.randint(3, 4))
            # With a single server, in the other's top zone, two zones may wait for each other.
            others = [name for name in hosts if closest(TOP_ZONES, name) != closest(TOP_ZONES, key)]
            if key in DOMAINS and others and rng.random() < (0.15 if key in TOP_ZONES else 0.5):
                servers = [max(others, key=len)]
            zones[key] = Zone(keyword, rng.random() < 0.92, servers)
    aliases = {}
    for name in [name for name in names[6:11] if name not in zones]:
        targets = names if rng.random() < 0.04 else list(hosts) + list(aliases)
        if rng.random() < 0.15:
            targets = HOSTED if rng.random() < 0.95 else ["hosting"]
        elif rng.random() < 0.1:
            targets = [rng.choice(["", "x", "x."]) + own + CDN for own in [name, *hosts]]
        aliases[name] = Alias(rng.random() < 0.8, rng.choice(targets))
    return zones, with_cards(rng, hosts), aliases


def generate_contact(rng):
    return rng.choice(["dns@example.net", "dns@example.net", "dns@u.edu", "A@u.edu", "a@u.edu" + CDN])


def with_cards(rng, hosts):
    """Fixes about half of the IPv4 addresses to cards, and now and then uses a card twice."""
    return {name: host._replace(cards={address: f"02:00:5e:ab:cd:{rng.randrange(200):02x}"
                                       for address in host.addresses
                                       if ":" not in address and rng.random() < 0.5})
            for name, host in hosts.items()}


def address_words(rng, host):
    def spelled(card):
        return rng.choice([card, card.upper(), card.replace(":", "-")])

    return " ".join(f"{a}={spelled(host.cards[a])}" if a in host.cards else a for a in host.addresses)


def inventory_text(rng, contact, zones, hosts, aliases):
    word = {True: "public", False: "private"}
    lines = [f"contact {contact}"]
    lines += [f"{z.keyword} {key} {word[z.public]} {' '.join(z.servers)}" for key, z in zones.items()]
    lines += [f"host {name} {word[h.public]} {address_words(rng, h)}" for name, h in hosts.items()]
    lines += [f"alias {name} {word[a.public]} {a.target}" for name, a in aliases.items()]
    rng.shuffle(lines)
    return "\n".join(lines)


def generate_extras(rng, hosts, aliases):
    def name():
        return rng.choice(DOMAINS + list(hosts) + list(aliases)[:1])

    def target():
        if rng.random() < 0.1:
            return name() + CDN
        return rng.choice(list(hosts) + list(aliases) + [ELSEWHERE] if rng.random() < 0.95 else DOMAINS + ["a.cs", "a"])

    def piece():
        address = rng.choice(ADDRESSES)
        word = rng.choice([name(), f"ip6:{address}" if ":" in address else address, "7 ; serial",
                           "".join(rng.choices('x"\\#;() ', k=rng.choice([1, 255, 300])))])
        return rng.choice(["", "", "x", "x..", "a:"]) + rng.choice([word, word.upper()]) + rng.choice(["", ".", "/8", CDN])

    extras, owner = [], name()
    for keyword in rng.choices(list(TYPES), k=rng.randint(1, 4)):
        owner, public = rng.choice([owner, name()]), rng.random() < 0.7
        if keyword == "mail":
            extras.append(Extra(keyword, owner, public, rng.choice(["0", "65535"]), target()))
        elif keyword == "service":
            extras.append(Extra(keyword, f"_a._tcp.{owner}", public, rng.choice(["0 1 2", "2 1 0"]), target()))
        else:
            text = " ".join(piece() for _ in range(rng.randint(1, 2)))
            extras.append(Extra(keyword, rng.choice(["", "_a."]) + owner, public, "", text))
    if rng.random() < 0.05:
        extras.append(extras[0]._replace(public=False))
    return extras


def extra_lines(extras):
    def value(extra):
        return '"' + re.sub(r'(["\\])', r"\\\1", extra.value) + '"' if extra.keyword == "text" else extra.value

    return "".join(f"{e.keyword} {e.name} {'public' if e.public else 'private'} {e.numbers} {value(e)}\n"
                   for e in extras)
