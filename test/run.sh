#!/bin/sh
# Tries the built program, $PROGRAM, on a real disk. It runs in an empty folder.
set -eu

cat > hosts <<END
contact dns@example.edu
zone example.edu public ns.example.edu
host ns.example.edu public 192.0.2.1
END
"$PROGRAM" check hosts | grep -q '^ok: '
