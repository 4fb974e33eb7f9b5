"""The model itself, which says what's refused and which records each view has. It reads no file."""
import re
from ipaddress import ip_address, ip_network

from .campus import (ADDRESSES, ELSEWHERE, INSIDE_ROOTS, NETWORKS, OUTSIDE_ROOTS, TYPES, UNROUTED,
                     Alias, Host, address_type, closest, network_of, networks_of, within, zone_names)


def spells(secrets, name):
    return any(f".{secret}." in f".{name}." if "." in secret else within(name, secret) for secret in secrets)


def may_go_outside(zones, address):
    if listed := networks_of(zones, address):
        return all(zones[network].public for network in listed)
    return not networks_of(UNROUTED, address)


def end_of(aliases, name):
    for _ in aliases:
        name = aliases[name].target if name in aliases else name
    return name


def secrets_of(zones, hosts, aliases):
    return [name for entries in (zones, hosts, aliases) for key, entry in entries.items()
            if not entry.public for name in zone_names(key)]


def outside_of(zones, hosts, aliases):
    def is_shown(address):
        return may_go_outside(zones, address)

    shown = {name: Host(True, list(filter(is_shown, host.addresses)))
             for name, host in hosts.items() if host.public and any(map(is_shown, host.addresses))}
    return (
        {key: zone._replace(servers=[s for s in zone.servers if s in shown or s == ELSEWHERE])
         for key, zone in zones.items() if zone.public},
        shown,
        {name: Alias(True, end_of(aliases, name)) for name, alias in aliases.items()
         if alias.public and (end_of(aliases, name) in shown or end_of(aliases, name) not in hosts)})


def can_reach(servers, zone, roots, waiting=()):
    """Searches as a resolver does, and gives up on a zone that it's already waiting for."""
    if zone in roots or zone in waiting:
        return zone in roots
    above = closest((set(servers) | roots) - {zone}, zone)
    waiting += (zone,)
    return can_reach(servers, above, roots, waiting) and any(
        server == ELSEWHERE or within(server, above)
        or can_reach(servers, closest(servers, server), roots, waiting)
        for server in servers[zone])


def servers_of(zones):
    return {name: zone.servers for key, zone in zones.items() for name in zone_names(key)}


def is_reachable(zones, roots):
    servers = servers_of(zones)
    return all(servers[zone] and can_reach(servers, zone, roots) for zone in servers)


def is_short(name, zones, hosts, aliases):
    return "." not in name or any(f"{name}.{zone}" in [*hosts, *aliases] for zone in zones)


def may_end_at(end, zones, hosts, aliases):
    return end in hosts or not (closest(zones, end) or is_short(end, zones, hosts, aliases))


def is_valid(contact, zones, hosts, aliases):
    marks = [(name, entry.public) for entries in (zones, hosts, aliases)
             for key, entry in entries.items() for name in zone_names(key)]
    secrets = [name for name, public in marks if not public]
    marks.append((contact.replace("@", ".").lower(), True))
    cards = [card for host in hosts.values() for card in host.cards.values()]
    public_networks = {key: ip_network(key) for key, zone in zones.items() if zone.public and "/" in key}
    single = [key for key, network in public_networks.items() if network.num_addresses == len(zone_names(key))]
    told = [alias.target for alias in outside_of(zones, hosts, aliases)[2].values()]
    return (all(may_end_at(end_of(aliases, name), zones, hosts, aliases) for name in aliases)
            and len(set(cards)) == len(cards)
            and not any(public and closest(secrets, name) for name, public in marks)
            and not any(spells(secrets, name) for name in told + [contact.replace("@", ".").lower()])
            and not any(networks_of(single, a) for h in hosts.values() if not h.public for a in h.addresses)
            and all(zones[key].public for network in public_networks.values()
                    for key in networks_of(zones, network[0]) if key in networks_of(zones, network[-1]))
            and is_reachable(zones, INSIDE_ROOTS)
            and is_reachable(outside_of(zones, hosts, aliases)[0], OUTSIDE_ROOTS))


def model(zones, hosts, aliases):
    """Returns a view's records, each as (zone, name, type, value)."""
    servers = servers_of(zones)
    owned = [(name, "NS", server) for name in servers for server in servers[name]]
    owned += [(name, "CNAME", end_of(aliases, name)) for name in aliases]
    for name, host in hosts.items():
        for address in host.addresses:
            owned.append((name, address_type(address), address))
            usual, network = ip_address(address).reverse_pointer, network_of(zones, address)
            if network and "-" in NETWORKS[network][0].split(".")[0]:
                moved = f"{address.split('.')[-1]}.{NETWORKS[network][0]}"
                owned += [(usual, "CNAME", moved), (moved, "PTR", name)]
            elif network:
                owned.append((usual, "PTR", name))
    records = {(closest(servers, record[0]), *record) for record in owned}
    for name in servers:
        if above := closest(set(servers) - {name}, name):
            records |= {(above, name, "NS", server) for server in servers[name]}
    for zone, _, kind, server in list(records):
        if kind == "NS" and within(server, zone):
            records |= {(zone, server, address_type(a), a) for a in hosts[server].addresses}
    return records


def extra_record(extra, zones, _hosts, aliases):
    value = extra.value if extra.keyword == "text" else f"{extra.numbers} {end_of(aliases, extra.value)}"
    return closest(zones, extra.name), extra.name, TYPES[extra.keyword], value


def shown_extras(extras, zones, hosts, aliases):
    hidden = hosts.keys() - outside_of(zones, hosts, aliases)[1].keys()
    return [e for e in extras if e.public and (e.keyword == "text" or end_of(aliases, e.value) not in hidden)]


def refusals(extras, zones, hosts, aliases):
    """Yields the line and the reason for each refusal."""
    secrets = secrets_of(zones, hosts, aliases)
    hidden = {a for h in hosts.values() if not h.public for a in h.addresses}
    hidden |= {a for a in ADDRESSES if not may_go_outside(zones, a)}
    records = [extra_record(extra, zones, hosts, aliases) for extra in extras]
    served = [e.name for e in shown_extras(extras, zones, hosts, aliases) if e.keyword == "mail"]
    for line, (keyword, name, public, _, value) in enumerate(extras, 1):
        reasons = {"alias": name in aliases,
                   "repeat": records[line - 1] in records[:line - 1],
                   "private name": public and closest(secrets, name),
                   "astray": public and keyword == "mail" and name not in served}
        if keyword == "text" and public:
            words = [run.strip(".") for run in re.findall(r"[-\w.]+", value.lower())]
            reasons["word"] = any(spells(secrets, word) for word in words)
            reasons["address"] = hidden & set(words)
            reasons["ip6"] = hidden & set(re.findall(r"ip6:([0-9a-f:]+)", value.lower()))
        elif keyword != "text" and value not in hosts and value not in aliases:
            reasons["no target"] = closest(zones, value)
            reasons["short target"] = is_short(value, zones, hosts, aliases)
        if keyword != "text" and public and end_of(aliases, value) not in hosts:
            reasons["private target"] = spells(secrets, end_of(aliases, value))
        yield from ((line, reason) for reason, applies in reasons.items() if applies)
