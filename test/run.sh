#!/bin/sh
# Tries the built program, $PROGRAM, on a real disk. It runs in an empty folder.
set -eu

cat > hosts <<END
contact dns@example.edu
zone example.edu public ns.example.edu
host ns.example.edu public 192.0.2.1
END
"$PROGRAM" check hosts > summary
grep -q '^inside: ' summary

# The second build replaces the first, and a name server's user can read it.
umask 022
"$PROGRAM" build hosts zones
"$PROGRAM" build hosts zones/
test "$(stat -c %a zones zones/inside zones/inside/example.edu.zone | xargs)" = "755 755 644"

# A folder that holds the inventory, or a link, isn't ours to replace.
if "$PROGRAM" build hosts .; then exit 1; fi
test -f hosts
ln -s inside zones/link
if "$PROGRAM" build hosts zones; then exit 1; fi
test -L zones/link

# One build is held up as it reads its inventory. Another, in which a host has been made private,
# has to be turned away, or the first would publish that host again after the second had succeeded.
{ cat hosts; echo 'host vault.example.edu private 192.0.2.2'; } > newer
mkfifo slow
"$PROGRAM" build slow overlapped &
exec 3> slow
sed 's/private/public/' newer >&3
status=0
"$PROGRAM" build newer overlapped 2> refusal || status=$?
exec 3>&-
wait $!
test $status = 2
grep -q busy refusal
"$PROGRAM" build newer overlapped
if grep -q vault overlapped/outside/example.edu.zone; then exit 1; fi

# Nor is a file deleted that someone saves in the folder during a build.
"$PROGRAM" build slow overlapped &
exec 3> slow
echo mine > overlapped/notes
cat newer >&3
exec 3>&-
status=0
wait $! || status=$?
test -f overlapped/notes
test $status = 2

# A build keeps the folder's own mode, whatever the umask, and what's inside follows the umask.
"$PROGRAM" build hosts kept
(umask 077; "$PROGRAM" build hosts kept)
test "$(stat -c %a kept kept/inside kept/inside/example.edu.zone | xargs)" = "755 700 600"
chmod 2750 kept
"$PROGRAM" build hosts kept
test "$(stat -c %a kept kept/inside kept/inside/example.edu.zone | xargs)" = "2750 755 644"
