"""An inventory's entries, and the names and addresses that they're drawn from."""
from collections import namedtuple
from ipaddress import ip_address, ip_network

Zone = namedtuple("Zone", "keyword public servers")
Host = namedtuple("Host", "public addresses cards", defaults=[{}])
Alias = namedtuple("Alias", "public target")
Extra = namedtuple("Extra", "keyword name public numbers value")  # The value is a target or a text.

ELSEWHERE = "ns.example.net"
# Each of the last three is short, if the inventory has a host or an alias that it could stand for.
HOSTED = [ELSEWHERE, "xu.edu", "a.cs", "b.ai", "c.lab"]
CDN = ".cdn.example.net"  # It names its services after its customers' own names.
TYPES = {"mail": "MX", "service": "SRV", "text": "TXT"}
DOMAINS = ["u.edu", "cs.u.edu", "ai.cs.u.edu", "physics.u.edu", "u.org", "lab.u.org"]
NETWORKS = {
    "10.0.0.0/8": ["10.in-addr.arpa"],
    "10.1.2.0/23": ["2.1.10.in-addr.arpa", "3.1.10.in-addr.arpa"],
    "10.1.2.0/25": ["0-25.2.1.10.in-addr.arpa"],
    "10.1.2.64/26": ["64-26.2.1.10.in-addr.arpa"],
    "10.1.2.127/32": ["127-32.2.1.10.in-addr.arpa"],
    "172.16.0.0/16": ["16.172.in-addr.arpa"],
    "2001:db8::/32": ["8.b.d.0.1.0.0.2.ip6.arpa"],
    "2001:db8::/127": [ip_address(a).reverse_pointer for a in ("2001:db8::", "2001:db8::1")],
    "2001:db8:a000::/35": ["a.8.b.d.0.1.0.0.2.ip6.arpa", "b.8.b.d.0.1.0.0.2.ip6.arpa"],
}
TOP_ZONES = ["u.edu", "u.org", "10.0.0.0/8", "172.16.0.0/16", "2001:db8::/32"]
# Where a resolver starts. One on campus is told the top zones, and any other asks the registries.
INSIDE_ROOTS = {name for key in TOP_ZONES for name in NETWORKS.get(key, [key])}
OUTSIDE_ROOTS = {"edu", "org", "arpa"}
ADDRESSES = [f"10.1.{c}.{d}" for c in (2, 3, 4) for d in (0, 63, 64, 127, 128)] + [
    "192.0.2.1", "2001:db8::1", "2001:db8:a000::1", "2001:db8:bfff::1", "2001:db8:c000::1",
    "172.16.0.1", "172.17.0.1", "172.32.0.1", "127.0.0.1", "fd00::1"]
UNROUTED = ["10.0.0.0/8", "172.16.0.0/12", "192.168.0.0/16", "100.64.0.0/10", "127.0.0.0/8",
            "169.254.0.0/16", "fc00::/7", "fe80::/10", "::1/128"]


def within(name, domain):
    return name == domain or name.endswith("." + domain)


def closest(domains, name):
    return max((domain for domain in domains if within(name, domain)), key=len, default=None)


def is_hosted(name):
    return name in HOSTED or name.endswith(CDN)


def zone_names(key):
    return NETWORKS.get(key, [key])


def networks_of(zones, address):
    return [key for key in zones if "/" in key and ip_address(address) in ip_network(key)]


def network_of(zones, address):
    return max(networks_of(zones, address), key=lambda key: ip_network(key).prefixlen, default=None)


def address_type(address):
    return "AAAA" if ":" in address else "A"
