# campus-zones

campus-zones is a command for a university's network office. It reads an *inventory*, which is one
text file that lists the campus's machines, and writes the files that DNS servers need to map names
to addresses and back. It writes one set for the campus, and another for the outside world that
leaves out what's private. It also writes a list of fixed addresses for a DHCP server.

## A first build
From the top of this project, build the program and write a small inventory:

```sh
stet build -o tmp/campus-zones
cd tmp
cat > small.hosts <<END
contact  hostmaster@example.edu
zone     example.edu          public   ns1.example.edu
zone     192.0.2.0/24         public   ns1.example.edu
host     ns1.example.edu      public   192.0.2.1
host     web.example.edu      public   192.0.2.10
host     payroll.example.edu  private  192.0.2.20=00:1b:21:0a:0b:0c
alias    www.example.edu      public   web.example.edu
END
```

This campus has one domain and one network, and ns1 is the name server for both. The machine payroll
is private, and its address is fixed to its network card. Check the inventory, and then build it:

```sh
./campus-zones check small.hosts
./campus-zones build small.hosts zones --serial 100
```

Each of the two commands prints this summary:

```text
inside: 2 zones, 3 hosts, 1 alias
outside: 2 zones, 2 hosts, 1 alias
dhcp: 1 fixed address
```

`check` writes nothing, and `build` writes these five files:

```text
zones/dhcpd-hosts.conf
zones/inside/2.0.192.in-addr.arpa.zone
zones/inside/example.edu.zone
zones/outside/2.0.192.in-addr.arpa.zone
zones/outside/example.edu.zone
```

Here is zones/outside/example.edu.zone. The one in inside/ also has a line for payroll.

```text
; Written by campus-zones. Edit the inventory, and not this file.
$ORIGIN example.edu.
$TTL 3600
@ IN SOA ns1.example.edu. hostmaster.example.edu. (
  100 ; serial
  3600 ; refresh
  900 ; retry
  1209600 ; expire
  3600 ; how long a missing name is remembered
)
@                       IN NS    ns1.example.edu.
ns1                     IN A     192.0.2.1
web                     IN A     192.0.2.10
www                     IN CNAME web.example.edu.
```

Here is zones/dhcpd-hosts.conf:

```text
# Written by campus-zones. Edit the inventory, and not this file.
host payroll.example.edu-001b210a0b0c {
  hardware ethernet 00:1b:21:0a:0b:0c;
  fixed-address 192.0.2.20;
  option host-name "payroll";
}
```

## Terms
- A *host* is a machine, with a name and addresses. An *alias* is a name that stands for another
  name, which is its *target*.
- A *record* is one fact about a name, such as its address. An NS record names a name server, an MX
  record a mail server, and an SRV record the server of some other service. A TXT record holds a text.
- A *zone* is the records of one domain or one network, and has one file. A *forward* zone maps names
  to addresses. A *reverse* zone maps addresses back to names. It writes each address as a *reverse
  name*, such as 10.2.0.192.in-addr.arpa for 192.0.2.10.
- A zone's file starts with its *SOA record*, which gives its primary server, a contact and a
  *serial*. Other servers only fetch the zone again when it has a later serial.
- A *resolver* is a program that looks names up, by going from each zone to the one below it.
- A zone *delegates* a zone below it by naming that zone's servers. *Glue* is a copy of a server's
  address in the zone above, for a resolver that couldn't otherwise find that server. A *top zone*
  has none of your zones above it, so it's for an outside *registry* to delegate.
- A *block* is an IPv4 network that's smaller than a /24. Its zone has a name such as
  64-26.2.0.192.in-addr.arpa, and the zone above has a *redirect* into it for each address that's in
  use (RFC 2317).
- A *view* is the set of zones that one audience sees. The *inside* view is for the campus, and has
  everything. The *outside* view is for the rest of the world.
- A *hosted service* is a name outside your zones that an alias leads to.
- A *private name* is the name of a zone, a host or an alias that's marked `private`.
- A name's *labels* are the parts between its dots. A name *spells* a private name if it has all of
  that name's labels in a row, as payroll.example.edu.cdn.example.net spells payroll.example.edu. A
  private name of one label, such as corp, only counts at the end.

## The inventory
Each entry is a line, in any order, and `#` starts a comment. Names are written in full.
[example/campus.hosts](example/campus.hosts) has one of everything.

    contact     MAILBOX@DOMAIN
    ttl         SECONDS                                  # optional, 3600 by default
    zone        NAME|NETWORK  public|private  SERVER...  # run by the office
    department  NAME|NETWORK  public|private  SERVER...  # run by a department
    host        NAME          public|private  ADDRESS[=MAC]...
    alias       NAME          public|private  TARGET
    mail        NAME          public|private  PREFERENCE TARGET
    service     NAME          public|private  PRIORITY WEIGHT PORT TARGET
    text        NAME          public|private  "TEXT"

The `ttl` is how long a resolver may remember a record.

### Zones and aliases
- A network, such as `192.0.2.0/24` or `2001:db8::/32`, makes a reverse zone. A /22 makes four.
- A zone that lies in another is delegated from it, with NS records and any glue.
- A server whose name is in one of your zones needs a `host` line. The first server that a view can
  see is the zone's primary there.
- An alias may name another alias. Its record names the end of the chain, which is a host or a hosted
  service. An unlisted name in one of your zones would lead nowhere, or *dangle*, so it's refused.
- An unlisted server, target or hosted service is refused if its name has no dot, or is *short*. A
  short name is a host's or an alias's without its zone's, as www.cs is for www.cs.example.edu.

### What stays inside
- The outside view leaves out whatever is private, any address in a private network, any host that
  then has no address, and the aliases and NS records that lead to a host that's left out.
- A public alias of a hosted service is in both views, even if its chain passes through a private one.
- An *unrouted* address is one that the world can't reach. It counts as in a private network, unless
  a listed network holds it. The unrouted ranges are 10.0.0.0/8, 172.16.0.0/12, 192.168.0.0/16,
  100.64.0.0/10, 127.0.0.0/8, 169.254.0.0/16, fc00::/7, fe80::/10 and ::1.
- Nothing public may lie at or below a private name, since it would spell that name out. That
  goes for the contact too, which counts as the name MAILBOX.DOMAIN.
- Nor may the outside be told any other name that spells a private one. The error is on the public
  line that would publish it, or the contact's. Private lines may have such names, and so may public
  ones that the outside view leaves out.
- A public network can't lie in a private one.
- An IPv4 /32, or an IPv6 /125 to /128, makes a zone for each address. So it can't be public if a
  private host has one of them.

### Mail, service and text records
Each of these lines makes one MX, SRV or TXT record. If there's any, the summary counts all three.

- NAME lies in a forward zone. Many lines may share it, and it may be a zone's or a host's, but not
  an alias's. Of two lines that would make the same record, the later is refused.
- A service's or a text's NAME may have underscores, and a service's first two labels begin with one.
- Numbers run from 0 to 65535. TARGET is a host, an alias, or a full name outside your zones. For an
  alias, the record names the end of its chain.
- TEXT is printable ASCII. In the quotes, `#` starts no comment, and the only escapes are `\"` and
  `\\`. It's written as strings of 255 characters, with the remainder last.
- `private` hides just that record. A public line at or below a private name is refused.
- A public line whose target host is left out of the outside view is left out too, with a warning.
  If that leaves NAME with no MX record outside, its public mail lines are refused.
- A public text is refused if one of its words spells a private name. So it is if a word, or
  the address after an `ip6:`, is a private host's address or is in a private network, as an
  unlisted unrouted one is. A prefix length changes nothing, so `ip4:10.0.0.0/8` counts as 10.0.0.0.
  The words are the longest runs of letters, digits, `-`, `_` and `.`, in either case, less any dots
  at their ends.

### Giving a department one /24 of a /22
A /22 and one of its /24s can't both be listed, since they make the same zone. Nor can that /24 be
a `department`, which needs a zone above it in the inventory. So list the rest of the /22 for the
office, and list the /24 as a `zone` with the department's servers:

    zone  198.51.100.0/23  public  ns1.example.edu
    zone  198.51.102.0/24  public  ns1.example.edu
    zone  198.51.103.0/24  public  ns.cs.example.edu

Then have the registry delegate 103.51.198.in-addr.arpa to those servers. Hand the department that
zone's files, which are in `inside/` and `outside/` themselves, and not in `departments/`.

## The commands and the folder
`campus-zones check INVENTORY` reports the inventory's errors and warnings by line.
`campus-zones build INVENTORY FOLDER` does the same, and if there's no error, it replaces the folder
in one step. The exit code is 1 for an error in the inventory, and 2 for a bad command line or a file
that can't be read or written.

| In the folder | What it's for |
|-|-|
| `inside/ZONE.zone`, `outside/ZONE.zone` | The office's servers load these zones. |
| `inside/departments/`, `outside/departments/` | You hand these zones to the departments. |
| `retired/` | It keeps the last serial of each zone that has left a view, in case it comes back. |
| `dhcpd-hosts.conf` | This is the fixed-address list, for ISC dhcpd to include. |

Keep the folder between builds, and keep nothing else in it. A zone that hasn't changed keeps its
serial number. One that has gets the time in seconds, or its last serial plus one if the time isn't
later. `--serial N` stands in for the time. If your servers have serials like 2027010700 today, give
a higher one to the first build.

You may raise a serial by hand. It's read as a name server would read it, so comments never count.
If it can't be read for certain, the build exits with 2. Restore that file, or delete it and give a
later `--serial`.

A build keeps the folder's own permissions, which are its mode, its group, its access list (ACL) and
its default list. What's inside follows the umask, so restrict the folder itself to hide the files
from local users.

## Limits
**Sizes**
- A zone's or a department's name can have 250 characters, and any other name 253. A final dot isn't
  counted.
- A text has 1 to 4,000 characters.
- A name's texts, public and private together, may total 65,000, where each counts as its characters
  plus 30. The line that first takes them over is refused. Other records have no such limit.

**Secrets that aren't caught**
- A name outside your zones is taken on trust unless it spells a private name, be it a hosted
  service's, a server's or a target's. Nothing shows that it exists.
- Misspellings, and addresses within names, are published, as `payroll.exmaple.edu` and
  `192.0.2.20.dyn.example.net` would be.
- A text can give a secret away in other spellings. A short name such as `payroll`, an IPv6 address
  without `ip6:`, `192.0.2.020` and anything encoded are all published as you wrote them.
- A contact that has only a private host's short name, as root@vault.cs does, is published.

**Replacing the folder**
- A build replaces the folder itself, so a program that stays in it sees an empty one. Expect the
  same of one that mounts it.
- Hand edits, other than to a serial, are overwritten without a word. A file whose heading has been
  changed is taken for someone else's, and stops the build.
- A build that fails may already have replaced the folder. It exits with 101 if it can't print its
  summary, or 2 on a disk error just after the swap.
- A file that's saved in the folder just as a build finishes can be lost. So can a change to the
  folder's permissions.
- If you delete a zone's file, in a view or in retired/, its serial starts afresh and may go backwards.

**Permissions that can't be kept**

A build exits with 2 and changes nothing in each of these cases:
- The folder belongs to another user, even if you're root.
- Its mode gives its group other rights than everyone else, as 750 does, and that group isn't the one
  that a new folder beside it would get. Give the parent that group and `chmod g+s` it, or build with
  it as your primary group. With an access list, the group's rights in the mode are the list's mask.
- You aren't root, and either aren't in the folder's group, or its owner lacks any of `rwx`.
- Its name has more than 238 bytes.
- It has an access list that can't be copied, such as one of NFSv4 or macOS.

## What's proved, and what's tested
The proofs start from an inventory that has been read and accepted, and are about runs that finish.
A few things are checked on every run instead, and would stop a build before it changed the folder:
that every record has a zone, that what's public makes a valid outside view, and that each zone's
file reads back with the serial that it was given.

### Proved of the views
- The inside view has just the zones, hosts and aliases that are listed, as they're marked. Each
  alias names the end of its own chain. No two hosts share an address.
- The outside view has just the public zones, the public hosts that have an address it may see, and
  the public aliases of those hosts and of hosted services. It may see any address of theirs but one
  in a private network, or an unrouted one that no listed network holds. A zone there keeps all its
  servers but the hosts that are left out.
- The inside view has one record for each mail, service or text line, with an alias's end in place
  of the alias. The outside has just the public ones, less those whose target host is left out. A
  name with a public mail line has an MX record outside.
- No name's text lines total more than 65,000.

### Proved of each view's records
- Every reverse record names a host that has an address record with that reverse name. Every address
  of a host has its address record, and its reverse record if a reverse zone covers it.
- Only a listed host gets an address record, a reverse record or a fixed address.
- Every alias has its record. Its target isn't an alias, and has an address record if it's in any of
  your zones, so none loops or dangles in them.
- A reverse record in a block has its redirect, and each redirect leads to one.
- Every MX or SRV target in one of the view's zones has an address record there, and isn't an alias.
  No other forward record has an alias's name.
- Each record is in the most specific zone that contains it, with two exceptions. A delegation is in
  the zone just above. Glue is only in a zone that names the server and has delegated its name away.
- A department has a zone above it in each view that has it. The zone above names each of the
  department's servers, and has all the addresses of those whose names lie under it.
- A resolver can get to every zone, provided that the campus's resolvers know your top zones, and
  that a registry holds glue for any server in its own top-level domain.
- A server, target or hosted service outside your zones has a dot in its name, and isn't short for a
  host or an alias, as www.cs is for www.cs.example.edu.

### Proved of what the outside can't see
- No outside record's name or target spells a private name, and nor does an outside zone's name,
  server or contact. Splitting the contact's address into labels is only tested.
- No outside address, glue, reverse or redirect record is for a private host's address, one in a
  private network, or an unrouted one that no public network holds.
- No word that was found in an outside text spells a private name, and no address that was
  found there is of the kinds just above. Finding them is only tested.
- No outside zone or NS record has the name of a zone for just a private host's address. A larger
  public network's zone is named for its addresses, whoever has them.
- No public network lies in a private one.

### Proved of the files
- The files under outside/ are made from the outside view's zones and records, the contact, the TTL
  and a serial, and those under inside/ likewise. Every zone has a file, made from all its records.
- A TXT record's strings, unescaped and joined, are exactly the text that was read. Each has 255
  characters, but for a last one of 1 to 255. They're on one line, with only spaces between them.
- A zone's file that has changed has a later serial, by RFC 1982, than the file that it replaces, even
  if the zone has changed hands. One that hasn't changed keeps its serial. A zone that comes back
  gets a later one than is in retired/. That the last serial is read as a name server would read it
  is only tested.
- The fixed-address list is made from one entry for each listed network card, at an address that the
  inside view gives to its host. The list is refused just when a card is registered twice.
- `check` writes no file, and `build` only writes in the step that replaces its folder. What that
  step does is only tested.

### Only tested
- The inventory and the last build's files are read correctly, and those files are told from someone
  else's.
- A valid inventory is accepted, and errors and warnings have the right lines, wording and order.
- A line's name is never a reverse name, and a record's numbers are those of its line.
- The unrouted ranges are those above.
- `build` takes every inventory that `check` accepts.
- Reverse names are spelled correctly. So it's only tested that a network's zones cover just its
  addresses, that two addresses never share a reverse name, and that a redirect's target isn't
  redirected again.
- Zones, records and fixed addresses are turned into the right text and file names. Of that, only a
  TXT record's strings are proved.
- The outside files, serials included, are the same to the byte with all that's private deleted.
- A zone's serial is kept in retired/ while it's out of a view.
- A build replaces all of the folder or none, under simulated crashes and competing builds, and
  deletes nobody else's file, within the limits above.
- The folder keeps its permissions, on Linux. They're also checked on every run, just before the swap.

`stet prove` checks the proofs, and `stet test --scripts` runs the tests, including those below.

test/model.py builds 3,000 random inventories, 300 or more of them valid. It compares the zones and
the fixed-address list with a separate model, follows delegations as a resolver would, and searches
the outside files for secrets. It then tries each valid one with random mail, service and text lines.
No real name server or DHCP server has loaded the files.

test/permissions.py builds into 400 folders with random modes, groups and access lists, under several
umasks. What only a user other than root meets is tried on a simulated disk.

test/large.py builds 100,000 hosts with IPv4 and IPv6 addresses and as many aliases, along with
1,000 each of hosted services, mail lines, service lines and texts of 4,000 characters. That takes
about 6 seconds and 900 MB.
