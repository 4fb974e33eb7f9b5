# campus-zones

Writes matching forward and reverse DNS zones from one host inventory, in an inside view for the
campus and an outside view for the world, along with a fixed-address list for DHCP.

    stet build -o tmp/campus-zones
    tmp/campus-zones check example/campus.hosts
    tmp/campus-zones build example/campus.hosts tmp/zones

`check` reports the inventory's errors and warnings by line. `build` does the same, and if there's no
error, it replaces the folder in one step. The exit code is 1 for an error in the inventory, and 2
for a bad command line or a file that can't be read or written.

| In the folder | What it is |
|-|-|
| `inside/ZONE.zone`, `outside/ZONE.zone` | each view's zones, for the office's servers |
| `inside/departments/`, `outside/departments/` | the zones to hand to the departments |
| `dhcpd-hosts.conf` | host declarations for ISC dhcpd to include |

Keep the folder between builds, and keep nothing else in it. A zone that hasn't changed keeps its
serial number. One that has gets the time in seconds, or its last serial plus one if the time isn't
later. `--serial N` stands in for the time. If your servers have serials like 2027010700 today, give
a higher one to the first build.

## The inventory
Each entry is a line, in any order, and `#` starts a comment. Names are written in full.
[example/campus.hosts](example/campus.hosts) has one of everything.

    contact     MAILBOX@DOMAIN
    ttl         SECONDS                                  # optional, 3600 by default
    zone        NAME|NETWORK  public|private  SERVER...  # run by the office
    department  NAME|NETWORK  public|private  SERVER...  # run by a department
    host        NAME          public|private  ADDRESS[=MAC]...
    alias       NAME          public|private  TARGET

- A network, such as `192.0.2.0/24` or `2001:db8::/32`, makes a reverse zone. A /22 makes four, and
  one that's smaller than a /24 is delegated as in RFC 2317, as `64-26.2.0.192.in-addr.arpa`.
- A zone that lies in another is delegated from it, with NS records and any glue addresses.
- A server whose name is in one of your zones needs a `host` line. The first server that a view can
  see is the zone's primary there.
- An alias may name another alias. Its record names the host at the end of the chain.
- The outside view leaves out whatever is private, any address in a private network, any host that
  then has no address, and the aliases and NS records that lead to a host that's left out.
- Nothing public may lie at or below a private name, since it would spell that name out.

## What's proved, and what's tested
These are proved of the records that are worked out for a view:
- Every reverse record names a host that has an address record for the same address. Every address
  of a host has its address record, and its reverse record if a reverse zone covers it.
- Each record is in the most specific zone that contains it, apart from delegations and glue. A zone
  that lies in another has a delegation there for each of its servers.
- No outside record leads to a private host or has a private host's address as its value, and the
  outside has no private zone or alias. A public host with an address that may be shown is there.
- An alias's target has an address record and isn't an alias, so none loops or dangles.
- No two hosts share an address.

It's also proved that the serial chosen to follow another is later than it, by RFC 1982.

The rest is only tested. That includes reading the inventory, spelling an address's reverse name and
a zone's parent name, following a chain of aliases to the right host, choosing the glue, that RFC
2317 redirects don't dangle, hiding private networks and names below a private name, the DHCP list,
telling which zones have changed, and the files' text. Replacing the folder is tested under
simulated crashes and competing builds. test/model.py compares the files for random inventories with
a separate model, and follows their delegations as a resolver would. No real name server or DHCP
server has loaded them.

test/large.py builds 100,000 hosts with IPv4 and IPv6 addresses and as many aliases, which takes
about 5 seconds and 900 MB.
