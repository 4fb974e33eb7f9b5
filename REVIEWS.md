# Reviews

## 2027-01-08, at 50b9a1e
One bug, in the folder's permissions. No zone was wrong, but for the known gaps that are listed below.

### What was tried
All of it was with the built program. No real name server or DHCP server was at hand.
- The 23 given cases, and about 100 inventories at the rules' edges: hosted services behind private
  aliases, short names, loops, nested blocks, odd addresses and contacts, and texts that look like a
  serial or a comment.
- The example shuffled, doubled, cut at every byte, and with words swapped at random 5,000 times.
- Links, pipes, one build's folder inside another's, cut and edited zone files, retired zones, serials
  that wrap, a killed build, six builds at once, and files saved during a build.
- 100,000 aliases in one chain or loop, as many devices or MX records, and 5,000 departments. Each
  took under 2 seconds. test/large.py passed too.

### The bug: a build drops the folder's access list, and opens the folder to its group
Restrict the folder to its owner and the name server's user, here 53, and build again:

    campus-zones build example/campus.hosts zones
    chmod 700 zones
    setfacl -m u:53:rx zones
    campus-zones build example/campus.hosts zones

There was no `setfacl` at hand, so the same list was set from Python:

    os.setxattr("zones", "system.posix_acl_access", bytes.fromhex("02000000 01000700ffffffff"
      "0200050035000000 04000000ffffffff 10000500ffffffff 20000000ffffffff"))

**The right answer:** the same people can read the folder as before, or else the build is refused.
NOTES.md says that the folder's own permissions are kept, and that restricting the folder is the way
to hide the files from local users.

**What it did:** it exited with 0 and no warning, and left the folder with mode 750 and no list. So
the folder's group, which had no rights, can read the private hosts in inside/, and the name server's
user can read nothing. A list that shuts one user out of a 755 folder is dropped too. Some plain modes
also change without a word: 2750 and 550 become 750, and 1777 becomes 755.

### Known gaps, for the owner to decide
README.md or NOTES.md names each of these, and each could hurt. All were seen, with exit code 0 and
no warning. Here example.edu is a public zone, and vault.example.edu a private host at 192.0.2.20.

1. **A name outside the zones can spell out a secret.** With
   `alias hr.example.edu private hr.example.edu.cdn.example.net` and
   `alias jobs.example.edu public hr.example.edu`, the outside has
   `jobs CNAME hr.example.edu.cdn.example.net.`. Hosting companies do make such names, as in the
   ticket's case 2. The targets `vault.example.edu.cdn.example.net` and `192.0.2.20.dyn.example.net`
   are published too, as is such a mail target or server. Should these be refused, or get a warning?
2. **A slip in a target's domain passes as someone else's name.** `alias a.example.edu public
   vault.exmaple.edu`, or `vault.example`, publishes an alias that dangles and gives the private host
   away. Whoever registers that domain gets the visitors, or with `mx.exmaple.edu` the mail. So it goes
   for an inventory that's cut off at `web.example.ed`. Should near misses get a warning?
3. **A mail target or a server may be short for an alias.** With
   `alias smtp.cs.example.edu public in.mail.example.net`, the line `mail example.edu public 10 smtp.cs`
   writes `MX 10 smtp.cs.`, so no mail arrives. `department cs.example.edu public smtp.cs` likewise
   writes an NS record that leads nowhere. An alias line with that target is refused. Should these be?
4. **A file saved in the folder late in a build is deleted,** despite rule 7. The "moment" in NOTES.md
   lasts about 0.3 seconds with 5,000 departments. With the example, a file saved at a random time in
   the 12 ms after a build started was lost in 183 of 400 tries. Is that acceptable?
5. **Deleting a zone's file can send its serial backwards,** and secondary servers would then ignore
   the zone's changes. After a build with `--serial 2027010700`, deleting outside/example.edu.zone and
   building again gave it 1799373157. A file that's cut short before its serial stops every build, so
   deleting it is the natural thing to do. Should that refusal say to give `--serial`?
6. **A text can spell a secret another way.** `vault`, the range `192.0.2.20-192.0.2.29`,
   `20.2.0.192.in-addr.arpa` and a bare `fd00::1` are all published. The mail ticket allows this.
7. **Two top zones may each have their only server in the other,** as a.edu with ns.b.edu and b.edu
   with ns.a.edu. The outside can only reach them if the registry holds glue. Is a warning wanted?

Two refusals may also get in the way of hosted services. An alias can't end at an unlisted name in a
department's zone, which is NOTES.md's first question. Nor can an alias or its target have an
underscore, so `s1._domainkey.example.edu` can't point at a mail host's DKIM key.

## 2027-01-08, at ff9c1d9
A second look at the same code. One new bug, which needs a hand edit, and another way into the last
review's bug, which is still there. No wrong record was found.

### What was tried
All of it was with the built program. No real name server or DHCP server was at hand.
- Every IPv4 and IPv6 prefix length, public and private, with hosts on both sides of the network's
  ends and of the unrouted ranges' ends. All 648 builds agreed with Python's `ipaddress`.
- 50,000 random public texts, against the mail ticket's rule. Just the right 8,730 were refused, and
  the rest read back exactly.
- 3,000 random edits in a row, built into one folder, with zones that changed hands, left and came
  back. Each serial was kept or later, and no refused build changed a file. The program from before
  hosted services (1fce46b) gave the same exit codes and files, and the same output when it built.
- A disk error, a full disk and a kill at each file system call of a rebuild, by `strace`. In all 2,268
  runs the folder was wholly old or wholly new, and the next build worked and tidied up.
- Folders with other owners and groups, umasks, odd paths, odd values of `--serial`, and someone's
  file or link in the place of the build's working folder. 16,384 reverse zones took under 2 seconds.

### Bug 1: an old serial that's kept in a comment sends the serial backwards
Someone raises a serial by hand, as after an urgent fix, and keeps the old one in a comment:

    cp example/campus.hosts hosts
    campus-zones build hosts zones --serial 2027010700
    sed -i 's/2027010700 ; serial/2027010800 ; was 2027010700 ; serial/' zones/outside/example.edu.zone
    sed -i '/^host   web/s/public/private/' hosts
    campus-zones build hosts zones

**The right answer:** a serial later than 2027010800, which is the one that a name server reads there,
or else a refusal to read it. Rule 7 says so, and README.md calls it proved that a changed file has a
later serial than the file that it replaces.

**What it did:** it wrote 2027010701, and exited with 0 and no word about the serial. A secondary server
that has 2027010800 would ignore that, and go on publishing web, which is now private. Commenting out
the old line, as `; 2027010700 ; serial`, and writing the new one below it does the same. A serial
that's edited with no such comment is read correctly.

### Bug 2: one build under a strict umask shuts the folder, and later builds leave it shut
This may be the last review's bug again, but it needs no access list and no unusual mode:

    umask 022; campus-zones build example/campus.hosts zones
    umask 077; campus-zones build example/campus.hosts zones
    umask 022; campus-zones build example/campus.hosts zones

**The right answer:** the folder stays 755, since NOTES.md says that its own permissions are kept.

**What it did:** the folder was 700 after the second build, and still 700 after the third, so the name
server's user could read nothing. Each exited with 0 and no warning. Under umask 022, a folder that's
770 likewise becomes 750.

### Gaps, for the owner to decide
The last review lists none of these. The first five were seen with exit code 0 and no warning.

1. **Lines added by hand are deleted without a word,** as NOTES.md allows. A CAA record in a zone's
   file and a device in dhcpd-hosts.conf were both lost. The inventory has no line for CAA. Should a
   build say when it overwrites an edit?
2. **A program that's working in the folder is left with an empty one.** After `cd zones` and a build
   from elsewhere, inside/example.edu.zone isn't found. The same would be expected of a name server
   that stays in the folder, or a container that mounts it. Should README.md warn of that?
3. **The contact can still spell a private host.** With vault.cs.example.edu private,
   `contact root@vault.cs` publishes `root.vault.cs.`, though a server with that short name is refused.
   With dns.cs.example.edu private, `dns@cs.example.edu` is refused, but `dns.cs@example.edu` is
   published as `dns\.cs.example.edu.`. That's another name to DNS, though README.md's "MAILBOX.DOMAIN"
   reads as if it were refused. Should either be?
4. **A public /31 can be named for a private host's address.** `zone 192.0.2.20/31 public` publishes
   the zone `20-31.2.0.192.in-addr.arpa`, even if one private host has both addresses. README.md
   allows it. Should it be refused, as a /32 is?
5. **A name's texts can outgrow a DNS message.** 17 texts of 4,000 characters on one name are written,
   though no answer can hold more than 65,535 bytes. Should they be refused?
6. **A build that fails may have replaced the folder.** If the summary goes to a full disk, the exit
   code is 101, which README.md doesn't list. A disk error just after the swap gives 2. A script that
   reloads the name server only on 0 would leave the new files unserved. Should README.md say so?
