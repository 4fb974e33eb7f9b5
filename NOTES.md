# Notes

## Open questions
SPEC.md is a brief, so these were decided without the owner.

- **Who keeps a department's records?** The one inventory does. A department's zone is written too,
  for the office to hand over. Reverse records and aliases that name a department's hosts are only
  right if the department serves what is in that file.
- **May an alias lead off campus, say to a hosting company?** No. Nothing here could tell whether it
  dangles, so an alias has to end at a host in the inventory.
- **Is a public alias of a private host a mistake?** It is a warning, and the alias is left out of
  the outside view. That way, making a host private takes one edit.
- **Which DHCP server reads the fixed-address list?** It is written for ISC dhcpd, and IPv4 only.

## Rules that must always hold
1. Every reverse record names a host that points back to the same address.
2. Each record is in the most specific zone that contains it. The only copies in another zone are
   the pointers and helper addresses that lead to a name server.
3. The outside view never reveals a private host, even through an alias.
4. Aliases never loop or dangle.
5. A department's servers can be reached from the zone above, in each view that has the department.
6. No address is given to two hosts, and no device is registered twice.
7. A build replaces all of the last build's files or none, and never deletes anyone else's.
   A zone that has changed gets a later serial number.
