"""Checks what a build wrote against the rules in NOTES.md that must always hold."""
import re
from ipaddress import ip_address

from .campus import ADDRESSES, DOMAINS, address_type, closest, is_hosted, network_of
from .reading import outside_files, resolve, reverse_lookup
from .rules import may_go_outside, secrets_of, spells


def check_rules(records):
    pointers = 0
    for address in ADDRESSES:
        for kind, host in reverse_lookup(records, address):
            assert kind == "PTR" and (address_type(address), address) in resolve(records, host)
            pointers += 1
    assert pointers == sum(kind == "PTR" for _, _, kind, _ in records)
    for _, name, kind, target in records:
        if kind == "CNAME":
            assert resolve(records, name) == [("CNAME", target)]
            if not is_hosted(target):
                kinds = {kind for kind, _ in resolve(records, target)}
                assert kinds & {"A", "AAAA", "PTR"} and "CNAME" not in kinds
        elif kind in ("MX", "SRV"):
            assert (kind, target) in resolve(records, name)
            host = target.split()[-1]
            if closest(DOMAINS, host):
                assert {kind for kind, _ in resolve(records, host)} & {"A", "AAAA"}


def check_privacy(files, zones, hosts, aliases):
    """Looks for secrets in the outside files' names and whole text, as well as in their records."""
    words = set()
    for path, text in outside_files(files).items():
        zone = path.stem
        words |= {zone} | {word.lower().rstrip(".") for word in text.split()}
        words |= {f"{line.split()[0]}.{zone}" for line in text.splitlines()}
    secrets = secrets_of(zones, hosts, aliases)
    assert not any(spells(secrets, word) for word in words)
    for host in hosts.values():
        for address in host.addresses:
            if not host.public or not may_go_outside(zones, address):
                assert not words & {address, ip_address(address).reverse_pointer}


def check_fixed_addresses(text, hosts, zones, records):
    """The list has each card once, at an address that the inside zones give to the same host."""
    declaration = (r"host (\S+)-(\w+) {\n  hardware ethernet (\S+);\n  fixed-address (\S+);\n"
                   r'  option host-name "(\S+)";\n}\n')
    assert re.fullmatch(r"#.*\n", re.sub(declaration, "", text))
    found = re.findall(declaration, text)
    assert sorted((name, address, card) for name, _, card, address, _ in found) == sorted(
        (name, address, card) for name, host in hosts.items() for address, card in host.cards.items())
    for name, suffix, card, address, short_name in found:
        assert suffix == card.replace(":", "") and short_name == name.split(".")[0]
        assert ("A", address) in resolve(records, name)
        assert reverse_lookup(records, address) == ([("PTR", name)] if network_of(zones, address) else [])
