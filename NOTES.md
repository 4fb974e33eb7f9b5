# Notes

README.md explains the terms. There's no open question about the spec.

## Rules that must always hold
1. Every reverse record names a host that points back to the same address.
2. Each record is in the most specific zone that contains it. The only copies in another zone are
   the pointers and helper addresses that lead to a name server.
3. The outside view never reveals what's private, even through an alias or a mail, service or text
   record. No outside name, or word of an outside text, spells a private name. No outside record has
   a private host's address, and no outside zone is for just that address. Nor does a record there
   have an unrouted address, unless a listed public network holds it. A text is only searched for
   the spellings that README.md gives.
4. Adding or removing a private mail, service or text line changes no byte of the outside files.
5. Aliases never loop or dangle. Each alias's record names the end of its own chain, which is a host
   or a name in none of the inventory's zones. No alias shares its name with another record.
6. Every MX or SRV target within the inventory's zones has an address record in that view.
7. A department's servers can be reached from the zone above, in each view that has the department.
8. No address is given to two hosts, and no device is registered twice.
9. A name that the inventory doesn't list gets no address record, reverse record or fixed address.
10. A TXT record's strings, unescaped and joined, are exactly the inventory's text. No text can add
    a record or disturb a serial.
11. An inventory that `check` accepts is never refused by `build` for anything written in it.
12. A build replaces all of the last build's files or none. It never deletes anyone else's, or
    changes the folder's own permissions.
13. A changed zone's serial is later than the one that a name server would read in the last file.

## Other rules
**Reading the inventory**
- Lines end in LF or CR LF. A CR within a line is refused, even in a comment.
- Names are ASCII letters, digits and hyphens, and a service's or a text's own name may have
  underscores. Case and a final dot don't matter.
- Errors are reported a stage at a time, so mending some may show others. Each error or warning is
  printed once for its line.

**Hosts and aliases**
- A host or an alias has to be in a zone, and no two of them share a name. A host may have a zone's
  own name, but an alias may not.
- A host can't have an unspecified, multicast or IPv4-mapped address.
- An address in no reverse zone gets a warning and no reverse record.
- A hardware address is six pairs of hex digits with colons or hyphens, and can't be repeated even on
  one host. The fixed-address list is IPv4 only, and has private hosts too.
- A short name may lack any zone that its full name lies in. So www.cs is short for
  www.cs.example.edu even if cs.example.edu is a zone too. A listed name is never taken as short.

**Zones and their servers**
- The one inventory keeps the departments' records. Reverse records and aliases that name a
  department's hosts are only right if the department serves the file that's written for it.
- No two networks can make the same zone.
- A network smaller than a /24 needs a zone above it in the inventory, whoever runs it.
- A server can't be an alias. A public zone needs a server that the outside can see.
- Zones whose servers can only be found through each other are refused, in either view. Glue doesn't
  help there, as a zone only holds it for a server in its own domain.
- The SOA timers are fixed: refresh 1 hour, retry 15 minutes, expire 2 weeks, negative 1 hour.

**Mail, service and text records**
- A target can't be `.`, so there's no null MX or SRV record.
- A public mail or service line may name a private alias of a public host. Only the host is written.
- Two texts that differ only in case are different records. A text's 4,000 characters, each string's
  255 and a name's 65,000 are counted without the escaping backslashes.
- A name's MX, SRV and TXT records are sorted, so moving their lines changes no file.

**What's private**
- The dots in the contact's mailbox part labels when looking for a private name. So dns.cs@example.edu
  is refused if cs.example.edu is private, although DNS takes `dns\.cs` for one label.
- A public alias of a private host gets a warning.
- A host whose name spells a private one is refused on its own line, and not on those that lead to
  it. Its reverse names count too, as an IPv6 one can spell a private name such as b.a.
- A private network's zone is a private name.
- The address after an `ip6:`, in either case, is the longest IPv6 address that starts there. An
  IPv4-mapped one counts as its IPv4 address.

**The folder**
- A build refuses a folder that holds a link, a file that no build wrote, or two files for one zone
  in a view. Empty folders in it are dropped. The folder's parent has to exist and be writable, and
  the folder can't be given as `.` or be a link.
- A serial is certain if its file has just one SOA record, complete with seven fields, and the third
  is a decimal number below 2^32. A file in retired/ has just that number. No `$INCLUDE` is followed.
- A build that starts while another has the folder is refused as busy. The folder is checked before
  the inventory is read, and the build gives up if a file there changes while it works.
- Only the folder's own permissions are kept, so a `chmod` on inside/ lasts until the next build.
  What a build writes there is as in a first build, and doesn't take on the folder's default list,
  or its group if it's set-group-ID.
