# Notes

## Open questions
- Do the dots in the contact's mailbox part labels? They do for now, so dns.cs@example.edu is refused
  if cs.example.edu is private. DNS takes `dns\.cs` for one label, but a reader sees the secret.

## Rules that must always hold
1. Every reverse record names a host that points back to the same address.
2. Each record is in the most specific zone that contains it. The only copies in another zone are
   the pointers and helper addresses that lead to a name server.
3. The outside view never reveals a private host, even through an alias, or by a zone for just its
   address. Nor does a mail, service or text record. A text is only searched for the spellings that
   README.md gives, for this rule and for rule 8.
4. Aliases never loop or dangle. Each alias's record names the end of its own chain, which is a host
   or a name in none of the inventory's zones.
5. A department's servers can be reached from the zone above, in each view that has the department.
6. No address is given to two hosts, and no device is registered twice.
7. A build replaces all of the last build's files or none, and never deletes anyone else's.
   A changed zone's serial is later than the one that a name server would read in the last file.
8. No address in the unrouted ranges, which README.md gives, is in an outside record, unless a
   listed public network holds it.
9. An inventory that `check` accepts is never refused by `build` for anything written in it.
10. Every MX or SRV target within our zones has an address record in that view, and no alias shares
    its name with another record.
11. Adding or removing a private mail, service or text line changes no byte of the outside files.
12. A TXT record's strings, unescaped and joined, are exactly the inventory's text. No text can add
    a record or disturb a serial.
13. A name that the inventory doesn't list gets no address record, reverse record or fixed address.
14. No outside name, or word of an outside text, spells a private name, as README.md defines it.
15. A build never changes the folder's own permissions.

## Other rules
- The one inventory keeps the departments' records. A department's zone is written too, for the
  office to hand over. Reverse records and aliases that name a department's hosts are only right if
  the department serves what is in that file.
- A public alias of a private host gets a warning, and is left out of the outside view.
- A hosted service's name is never looked up.
- A host whose name spells a private one is refused on its own line, and not on those that lead to
  it. Its reverse names count too, as an IPv6 one can spell a private name such as b.a.
- A name "without its zone's" may lack any zone that it lies in. So www.cs is short for
  www.cs.example.edu even if cs.example.edu is a zone too. A listed name is never taken as short.
- Lines end in LF or CR LF. A CR within a line is refused, even in a comment.
- Names are ASCII letters, digits and hyphens, and a service's or a text's own name may have
  underscores. Case and a final dot don't matter. A zone's or a department's name can have 250
  characters, not counting that dot, and any other name 253.
- A host or an alias has to be in a zone, and no two of them share a name. A host may have a zone's
  own name, but an alias may not, and a server can't be an alias.
- A private host can't have a public zone's own name, or be at or above the contact's name. So the
  contact dns@example.edu is refused if dns.example.edu is private.
- Two networks can't make the same zone, as a /22 and one of its /24s would.
- A department, or a network smaller than a /24, needs a zone above it in the inventory.
- A target can't be `.`, which no server could be, so there's no null MX or SRV record.
- A public mail or service line may name a private alias of a public host. Only the host is written.
- Two texts that differ only in case are different records. A text's 4,000 characters, each string's
  255 and a name's 65,000 are counted without the escaping backslashes.
- The address after an `ip6:`, in either case, is the longest IPv6 address that starts there. An
  IPv4-mapped one counts as its IPv4 address. A private network's zone is a private name.
- A name's MX, SRV and TXT records are sorted, so moving their lines changes no file.
- A public zone needs a server that the outside can see.
- Zones whose servers can only be found through each other are refused, in either view. Glue doesn't
  help there, as a zone only holds it for a server in its own domain. The way to a server in none of
  the zones is taken on trust. So is the way to a zone with none above it, from inside. From outside,
  a registry is only trusted to hold glue within its own top-level domain.
- An address in no reverse zone gets a warning and no reverse record, unrouted or not.
- A host can't have an unspecified, multicast or IPv4-mapped address.
- In a network smaller than a /24, only the addresses in the inventory are redirected.
- The fixed-address list is for ISC dhcpd, and IPv4 only.
- A hardware address is six pairs of hex digits with colons or hyphens, and is registered once, even
  on one host. The DHCP list has private hosts too.
- Errors are reported a stage at a time, so mending some may show others. Each error or warning is
  printed once for its line.
- A zone that leaves a view has its serial kept in retired/, and gets a later one if it comes back.
  Deleting a zone's file, there or in a view, starts its serial afresh.
- A serial is certain if its file has just one SOA record, complete with seven fields, and the third
  is a decimal number below 2^32. A file in retired/ has just that number. No `$INCLUDE` is followed.
- The SOA timers are fixed: refresh 1 hour, retry 15 minutes, expire 2 weeks, negative 1 hour.
- A build refuses a folder that holds a link, a file that no build wrote, two files for one zone
  in a view, or a zone whose serial it can't read. Other edits to its own files are
  overwritten, and empty folders are dropped. The folder's parent has to exist and be writable, and
  the folder can't be given as `.` or be a link.
- A build that starts while another has the folder is refused as busy. The folder is checked before
  the inventory is read, and the build gives up if a file there changes while it works. One that's
  saved in the moment between that last look and the swap is lost.
- Only the folder's own permissions are kept, so a `chmod` on inside/ lasts until the next build.
  What a build writes there is as in a first build, and doesn't take on the folder's default list,
  or its group if it's set-group-ID.
