# campus-zones

Writes matching forward and reverse DNS zones from one host inventory, in an inside view for the
campus and an outside view for the world, along with a fixed-address list for DHCP.

    stet build -o tmp/campus-zones
    tmp/campus-zones check example/campus.hosts
    tmp/campus-zones build example/campus.hosts tmp/zones

`check` reports the inventory's errors and warnings by line. `build` does the same, and if there's no
error, it replaces the folder in one step. The exit code is 1 for an error in the inventory, and 2
for a bad command line or a file that can't be read or written.

| In the folder | What it is |
|-|-|
| `inside/ZONE.zone`, `outside/ZONE.zone` | each view's zones, for the office's servers |
| `inside/departments/`, `outside/departments/` | the zones to hand to the departments |
| `retired/` | the last serial of each zone that has left a view, in case it comes back |
| `dhcpd-hosts.conf` | host declarations for ISC dhcpd to include |

Keep the folder between builds, and keep nothing else in it. A zone that hasn't changed keeps its
serial number. One that has gets the time in seconds, or its last serial plus one if the time isn't
later. `--serial N` stands in for the time. If your servers have serials like 2027010700 today, give
a higher one to the first build.

You may raise a serial by hand. It's read as a name server would read it, so comments never count.
If it can't be read for certain, the build exits with 2. Restore that file, or delete it and give a
later `--serial`.

### The folder's permissions
A build leaves the folder's own mode, group and access list as they were, and its default list too.
What's inside follows the umask, so restrict the folder itself to hide the files from local users.

A build can't always keep them. Then it exits with 2 and changes nothing. That's so if:
- The folder belongs to another user, even if you're root.
- Its mode gives its group other rights than everyone else, as 750 does, and that group isn't the one
  that a new folder beside it would get. Give the parent that group and `chmod g+s` it, or build with
  it as your primary group. With an access list, the group's rights in the mode are the list's mask.
- You aren't root, and either aren't in the folder's group, or its owner lacks any of `rwx`.
- Its name has more than 238 bytes.
- It has an access list that can't be copied, such as one of NFSv4 or macOS.

## The inventory
Each entry is a line, in any order, and `#` starts a comment. Names are written in full.
[example/campus.hosts](example/campus.hosts) has one of everything.

    contact     MAILBOX@DOMAIN
    ttl         SECONDS                                  # optional, 3600 by default
    zone        NAME|NETWORK  public|private  SERVER...  # run by the office
    department  NAME|NETWORK  public|private  SERVER...  # run by a department
    host        NAME          public|private  ADDRESS[=MAC]...
    alias       NAME          public|private  TARGET
    mail        NAME          public|private  PREFERENCE TARGET
    service     NAME          public|private  PRIORITY WEIGHT PORT TARGET
    text        NAME          public|private  "TEXT"

- A network, such as `192.0.2.0/24` or `2001:db8::/32`, makes a reverse zone. A /22 makes four, and
  one that's smaller than a /24 is delegated as in RFC 2317, as `64-26.2.0.192.in-addr.arpa`.
- A zone that lies in another is delegated from it, with NS records and any glue addresses.
- A server whose name is in one of your zones needs a `host` line. The first server that a view can
  see is the zone's primary there.
- An alias may name another alias. Its record names the end of the chain, which is a host or a hosted
  service: a name outside your zones. An unlisted name in one of them would dangle, so it's refused.
- An unlisted server, target or hosted service is refused if its name has no dot, or is a host's or
  an alias's without its zone's, as www.cs is for www.cs.example.edu.
- A public alias of a hosted service is in both views, even if its chain passes through a private one.
- The outside view leaves out whatever is private, any address in a private network, any host that
  then has no address, and the aliases and NS records that lead to a host that's left out.
- An unrouted address counts as in a private network, unless a listed network holds it. The unrouted
  ranges are 10.0.0.0/8, 172.16.0.0/12, 192.168.0.0/16, 100.64.0.0/10, 127.0.0.0/8, 169.254.0.0/16,
  fc00::/7, fe80::/10 and ::1.
- Nothing public may lie at or below a private name, since it would spell that name out. That
  goes for the contact too, which is published as the name MAILBOX.DOMAIN.
- Nor may the outside be told any name that *spells* a private one, by having its whole labels in a
  row, as payroll.example.edu.cdn.example.net does. A private name of one label, such as corp, only
  counts at the end. The error is on the public line that would publish it, or the contact's. Private
  lines may have such names, and so may public ones that the outside view leaves out.
- A public network can't lie in a private one.
- An IPv4 /32, or an IPv6 /125 to /128, makes a zone for each address. So it can't be public if a
  private host has one of them.

### Mail, service and text records
Each of these lines makes one MX, SRV or TXT record. If there's any, the summary counts all three.

- NAME lies in a forward zone. Many lines may share it, and it may be a zone's or a host's, but not
  an alias's. Of two lines that would make the same record, the later is refused.
- A service's or a text's NAME may have underscores, and a service's first two labels begin with one.
- Numbers run from 0 to 65535. TARGET is a host, an alias, or a full name outside your zones. For an
  alias, the record names the end of its chain.
- TEXT is 1 to 4,000 printable ASCII characters. In the quotes, `#` starts no comment, and the only
  escapes are `\"` and `\\`. It's written as strings of 255 characters, with the remainder last.
- A name's texts, public and private together, may total 65,000, where each counts as its characters
  plus 30. The line that first takes them over is refused. Other records have no such limit.
- `private` hides just that record. A public line at or below a private name is refused.
- A public line whose target host is left out of the outside view is left out too, with a warning.
  If that leaves NAME with no MX record outside, its public mail lines are refused.
- A public text is refused if one of its words spells a private name. So it is if a word, or
  the address after an `ip6:`, is a private host's address or is in a private network, as an
  unlisted unrouted one is. A prefix length changes nothing, so `ip4:10.0.0.0/8` counts as 10.0.0.0.
  The words are the longest runs of letters, digits, `-`, `_` and `.`, in either case, less any dots
  at their ends.

**Other spellings of a secret in a text aren't caught.** A short name such as `payroll`, an IPv6
address without `ip6:`, `192.0.2.020` and anything encoded are all published as you wrote them.

### Giving a department one /24 of a /22
A /22 and one of its /24s can't both be listed, since they make the same zone. Nor can that /24 be
a `department`, which needs a zone above it in the inventory. So list the rest of the /22 for the
office, and list the /24 as a `zone` with the department's servers:

    zone  198.51.100.0/23  public  ns1.example.edu
    zone  198.51.102.0/24  public  ns1.example.edu
    zone  198.51.103.0/24  public  ns.cs.example.edu

Then have the registry delegate 103.51.198.in-addr.arpa to those servers. Hand the department that
zone's files, which are in `inside/` and `outside/` themselves, and not in `departments/`.

## What's proved, and what's tested
The proofs start from an inventory that has been read and accepted, and are about runs that finish.
A few things are checked on every run instead, and would stop a build before it changed the folder:
that every record has a zone, that what's public makes a valid outside view, and that each zone's
file reads back with the serial that it was given.

A *private name* is that of a private zone, host or alias. **A name outside your zones is taken on
trust** unless it spells a private name, be it a hosted service's, a server's or a target's. Nothing
shows that it exists. **Misspellings, and addresses within names, stay on trust,** so
`payroll.exmaple.edu` and `192.0.2.20.dyn.example.net` are published.

**The views**
- The inside view has just the zones, hosts and aliases that are listed, as they're marked. Each
  alias names the end of its own chain. No two hosts share an address.
- The outside view has just the public zones, the public hosts that have an address it may see, and
  the public aliases of those hosts and of hosted services. It may see any address of theirs but one
  in a private network, or an unrouted one that no listed network holds. A zone there keeps all its
  servers but the hosts that are left out.
- The inside view has one record for each mail, service or text line, with an alias's end in place
  of the alias. The outside has just the public ones, less those whose target host is left out. A
  name with a public mail line has an MX record outside.
- No name's text lines total more than 65,000.

**Each view's records**
- Every reverse record names a host that has an address record with that reverse name. Every address
  of a host has its address record, and its reverse record if a reverse zone covers it.
- Only a listed host gets an address record, a reverse record or a fixed address.
- Every alias has its record. Its target isn't an alias, and has an address record if it's in any of
  your zones, so none loops or dangles in them.
- A reverse record in an RFC 2317 block has its redirect, and each redirect leads to one.
- Every MX or SRV target in one of the view's zones has an address record there, and isn't an alias.
  No other forward record has an alias's name.
- Each record is in the most specific zone that contains it, with two exceptions. A delegation is in
  the zone just above. Glue is only in a zone that names the server and has delegated its name away.
- A department has a zone above it in each view that has it. The zone above names each of the
  department's servers, and has all the addresses of those whose names lie under it.
- A resolver can get to every zone, provided that the campus's resolvers know your top zones, and
  that a registry holds glue for any server in its own top-level domain.
- A server, target or hosted service outside your zones has a dot in its name, and isn't short for a
  host or an alias, as www.cs is for www.cs.example.edu.

**What the outside can't see**
- No outside record's name or target spells a private name, and nor does an outside zone's name,
  server or contact. Splitting the contact's address into labels is only tested.
- No outside address, glue, reverse or redirect record is for a private host's address, one in a
  private network, or an unrouted one that no public network holds.
- No word that was found in an outside text spells a private name, and no address that was
  found there is of the kinds just above. Finding them is only tested.
- No outside zone or NS record has the name of a zone for just a private host's address. A larger
  public network's zone is named for its addresses, whoever has them.
- No public network lies in a private one.

**The files**
- The files under outside/ are made from the outside view's zones and records, the contact, the TTL
  and a serial, and those under inside/ likewise. Every zone has a file, made from all its records.
- A TXT record's strings, unescaped and joined, are exactly the text that was read. Each has 255
  characters, but for a last one of 1 to 255. They're on one line, with only spaces between them.
- A zone's file that has changed has a later serial, by RFC 1982, than the file that it replaces, even
  if the zone has changed hands. One that hasn't changed keeps its serial. A zone that comes back
  gets a later one than is in retired/. If you delete a zone's file, its serial may go backwards.
  That the last serial is read as a name server would read it is only tested.
- The fixed-address list is made from one reservation for each listed device, at an address that the
  inside view gives to its host. The list is refused just when a card is registered twice.
- `check` writes no file, and `build` only writes in the step that replaces its folder. What that
  step does is only tested.

**The rest is only tested:**
- Reading the inventory and the last build's files, and telling those from someone else's.
- That a valid inventory is accepted, and the lines and wording of errors and warnings.
- That a line's name is never a reverse name, and a record's numbers are those of its line.
- That the unrouted ranges are those above.
- That `build` takes every inventory that `check` accepts.
- The spelling of reverse names. So it's only tested that a network's zones cover just its
  addresses, that two addresses never share a reverse name, and that a redirect's target isn't
  redirected again.
- Turning zones, records and reservations into text and file names, but for a TXT record's strings.
- That the outside files, serials included, are the same to the byte with all that's private deleted.
- Keeping a zone's serial in retired/ while it's out of a view.
- That a build replaces all of the folder or none, under simulated crashes and competing builds, and
  deletes nobody else's file. One that's saved there as a build finishes can still be lost.
- That the folder keeps its permissions, on Linux. They're also checked on every run, just before
  the swap. A change that you make to them as a build finishes can still be lost.

test/model.py builds 3,000 random inventories, 300 or more of them valid. It compares the zones and
the fixed-address list with a separate model, follows delegations as a resolver would, and searches
the outside files for secrets. It then tries each valid one with random mail, service and text lines.
No real name server or DHCP server has loaded the files.

test/permissions.py builds into 400 folders with random modes, groups and access lists, under several
umasks. What only a user other than root meets is tried on a simulated disk.

test/large.py builds 100,000 hosts with IPv4 and IPv6 addresses and as many aliases, along with
1,000 each of hosted services, mail lines, service lines and texts of 4,000 characters. That takes
about 6 seconds and 900 MB.
