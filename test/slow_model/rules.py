"""The model itself, which says what's refused and which records each view has. It reads no file."""
import re
from ipaddress import ip_address, ip_network

from .campus import (ADDRESSES, ELSEWHERE, INSIDE_ROOTS, NETWORKS, OUTSIDE_ROOTS, TYPES, UNROUTED,
                     Alias, Host, address_type, closest, network_of, networks_of, within, zone_names)


def spells(secrets, name):
    return any(f".{secret}." in f".{name}." if "." in secret else within(name, secret) for secret in secrets)


def may_go_outside(zones, address):
    if listed := networks_of(zones, address):
        return all(zones[network].public for network in listed)
    return not networks_of(UNROUTED, address)


def end_of(aliases, name):
    for _ in aliases:
        name = aliases[name].target if name in aliases else name
    return name


def names_marked(zones, hosts, aliases, public):
    return [name for entries in (zones, hosts, aliases) for key, entry in entries.items()
            if entry.public == public for name in zone_names(key)]


def secrets_of(zones, hosts, aliases):
    return names_marked(zones, hosts, aliases, public=False)


def outside_of(zones, hosts, aliases):
    def is_shown(address):
        return may_go_outside(zones, address)

    shown = {name: Host(True, list(filter(is_shown, host.addresses)))
             for name, host in hosts.items() if host.public and any(map(is_shown, host.addresses))}
    return (
        {key: zone._replace(servers=[s for s in zone.servers if s in shown or s == ELSEWHERE])
         for key, zone in zones.items() if zone.public},
        shown,
        {name: Alias(True, end_of(aliases, name)) for name, alias in aliases.items()
         if alias.public and (end_of(aliases, name) in shown or end_of(aliases, name) not in hosts)})


def can_reach(servers, zone, roots, waiting=()):
    """Searches as a resolver does, and gives up on a zone that it's already waiting for."""
    if zone in roots or zone in waiting:
        return zone in roots
    above = closest((set(servers) | roots) - {zone}, zone)
    waiting += (zone,)
    return can_reach(servers, above, roots, waiting) and any(
        server == ELSEWHERE or within(server, above)
        or can_reach(servers, closest(servers, server), roots, waiting)
        for server in servers[zone])


def servers_of(zones):
    return {name: zone.servers for key, zone in zones.items() for name in zone_names(key)}


def is_reachable(zones, roots):
    servers = servers_of(zones)
    return all(servers[zone] and can_reach(servers, zone, roots) for zone in servers)


def is_short(name, zones, hosts, aliases):
    return "." not in name or any(f"{name}.{zone}" in [*hosts, *aliases] for zone in zones)


def may_end_at(end, zones, hosts, aliases):
    return end in hosts or not (closest(zones, end) or is_short(end, zones, hosts, aliases))


def has_bad_chain(zones, hosts, aliases):
    """Whether an alias loops, dangles or ends at a short name."""
    return not all(may_end_at(end_of(aliases, name), zones, hosts, aliases) for name in aliases)


def repeats_a_card(hosts):
    cards = [card for host in hosts.values() for card in host.cards.values()]
    return len(set(cards)) < len(cards)


def has_public_name_in_secret(contact_name, *inside):
    secrets = secrets_of(*inside)
    return any(closest(secrets, name) for name in names_marked(*inside, public=True) + [contact_name])


def tells_a_secret(contact_name, outside_aliases, secrets):
    told = [alias.target for alias in outside_aliases.values()] + [contact_name]
    return any(spells(secrets, name) for name in told)


def public_networks(zones):
    return {key: ip_network(key) for key, zone in zones.items() if zone.public and "/" in key}


def has_zone_just_for_private_host(zones, hosts):
    single = [key for key, network in public_networks(zones).items()
              if network.num_addresses == len(zone_names(key))]
    return any(networks_of(single, address)
               for host in hosts.values() if not host.public for address in host.addresses)


def has_public_network_in_private_one(zones):
    return any(not zones[key].public for network in public_networks(zones).values()
               for key in networks_of(zones, network[0]) if key in networks_of(zones, network[-1]))


def is_valid(contact, zones, hosts, aliases):
    """Whether an inventory that has no mail, service or text line should be accepted."""
    contact_name = contact.replace("@", ".").lower()
    outside_zones, _, outside_aliases = outside_of(zones, hosts, aliases)
    return (not has_bad_chain(zones, hosts, aliases)
            and not repeats_a_card(hosts)
            and not has_public_name_in_secret(contact_name, zones, hosts, aliases)
            and not tells_a_secret(contact_name, outside_aliases, secrets_of(zones, hosts, aliases))
            and not has_zone_just_for_private_host(zones, hosts)
            and not has_public_network_in_private_one(zones)
            and is_reachable(zones, INSIDE_ROOTS)
            and is_reachable(outside_zones, OUTSIDE_ROOTS))


def records_of(zones, hosts, aliases):
    """Returns a view's records, each as (zone, name, type, value)."""
    servers = servers_of(zones)
    owned = [(name, "NS", server) for name in servers for server in servers[name]]
    owned += [(name, "CNAME", end_of(aliases, name)) for name in aliases]
    for name, host in hosts.items():
        for address in host.addresses:
            owned.append((name, address_type(address), address))
            usual, network = ip_address(address).reverse_pointer, network_of(zones, address)
            if network and "-" in NETWORKS[network][0].split(".")[0]:
                moved = f"{address.split('.')[-1]}.{NETWORKS[network][0]}"
                owned += [(usual, "CNAME", moved), (moved, "PTR", name)]
            elif network:
                owned.append((usual, "PTR", name))
    records = {(closest(servers, record[0]), *record) for record in owned}
    for name in servers:
        if above := closest(set(servers) - {name}, name):
            records |= {(above, name, "NS", server) for server in servers[name]}
    for zone, _, kind, server in list(records):
        if kind == "NS" and within(server, zone):
            records |= {(zone, server, address_type(a), a) for a in hosts[server].addresses}
    return records


def extra_record(extra, zones, _hosts, aliases):
    value = extra.value if extra.keyword == "text" else f"{extra.numbers} {end_of(aliases, extra.value)}"
    return closest(zones, extra.name), extra.name, TYPES[extra.keyword], value


def shown_extras(extras, zones, hosts, aliases):
    hidden = hosts.keys() - outside_of(zones, hosts, aliases)[1].keys()
    return [e for e in extras if e.public and (e.keyword == "text" or end_of(aliases, e.value) not in hidden)]


# Each reason that `refusals` can give
REASONS = ["alias", "repeat", "private name", "astray", "word", "address", "ip6",
           "no target", "short target", "private target"]


def refusals(extras, zones, hosts, aliases):
    """Yields the line and the reason for each refusal."""
    secrets = secrets_of(zones, hosts, aliases)
    hidden = {a for h in hosts.values() if not h.public for a in h.addresses}
    hidden |= {a for a in ADDRESSES if not may_go_outside(zones, a)}
    records = [extra_record(extra, zones, hosts, aliases) for extra in extras]
    served = [e.name for e in shown_extras(extras, zones, hosts, aliases) if e.keyword == "mail"]
    for line, (keyword, name, public, _, value) in enumerate(extras, 1):
        reasons = {"alias": name in aliases,
                   "repeat": records[line - 1] in records[:line - 1],
                   "private name": public and closest(secrets, name),
                   "astray": public and keyword == "mail" and name not in served}
        if keyword == "text" and public:
            words = [run.strip(".") for run in re.findall(r"[-\w.]+", value.lower())]
            reasons["word"] = any(spells(secrets, word) for word in words)
            reasons["address"] = hidden & set(words)
            reasons["ip6"] = hidden & set(re.findall(r"ip6:([0-9a-f:]+)", value.lower()))
        elif keyword != "text" and value not in hosts and value not in aliases:
            reasons["no target"] = closest(zones, value)
            reasons["short target"] = is_short(value, zones, hosts, aliases)
        if keyword != "text" and public and end_of(aliases, value) not in hosts:
            reasons["private target"] = spells(secrets, end_of(aliases, value))
        yield from ((line, reason) for reason, applies in reasons.items() if applies)
