#!/bin/sh
# Plays long, busy and very slow runs on the built program, $PROGRAM. Each has to settle, and a
# broken rule would make it exit with 1.
set -eu
. "$(dirname "$0")/helpers.sh"

declarations='section a
section b
server x follows a b
server y follows a'

# Plays the events on standard input, and expects this many entries to be confirmed.
settles() {
  cat > entries
  play && grep -q "confirmed: $1 of $1\." out || { tail out; exit 1; }
}

# How many, and how many milliseconds apart.
comments() { write_entries "$1" 0 $(($2 * 1000)) 'comment a ann Number %d'; }

{ echo 'at 1s crash a for 1h'; comments 36000 100; } | settles 36000
{ printf 'at 1s crash a.2 for 10m\nat 1s crash a.3 for 10m\n'; comments 6000 100; } | settles 6000
comments 50000 0 | settles 50000
printf 'at 1s slow a.2 by 5m\nat 1s slow x by 5m\nat 20m ban ann\n' | settles 1

# Each `all` names every comment again, and mustn't cost as much again.
{ comments 100000 0; write_entries 100000 1000000 0 'remove ann all'; } | settles 200000
[ "$(grep -c 'taken down here' out)" = 2 ]
grep -q 'ann #1-100000 are removed (100000 taken down here' out
[ "$("$PROGRAM" page in --at 1s | grep -c '^.removal pending. ann')" = 200000 ]
[ "$("$PROGRAM" page in | grep -c '^(no comments)')" = 2 ]

# One author's bans and liftings go out one at a time, so the last of these takes most of an hour.
{ yes 'at 0s ban ann
at 0s unban ann' | head -n 30000; echo 'at 2h comment a ann Back.'; } | settles 30001
grep -q '  ann: Back' out

# One pardon puts up all that a ban hid but the removed comment, and later ones mustn't cost as much.
{ echo 'at 0s ban ann'; comments 100000 0; echo 'at 5s remove ann 1'
  write_entries 10000 6000000 0 'pardon ann'; } | settles 110002
[ "$(grep -c 'put up here' out)" = 2 ]
grep -q 'ann is pardoned (99999 put up here)' out
[ "$("$PROGRAM" page in | grep -c '^ann #')" = 199998 ]

# Each pardon waits for all the removals before it, and mustn't go over them again.
{ echo 'at 0s ban ann'; comments 50000 0
  seq 50000 | awk '{ print "at 5s remove ann " $1 } $1 % 10 == 0 { print "at 5s pardon ann" }'
} | settles 105001
[ "$(grep -c 'put up here' out)" = 0 ]

for seed in $(seq 1 200); do
  "$PROGRAM" generate "$seed" | "$PROGRAM" run > out
  grep -q '^Settled' out || { echo "seed $seed stalled"; exit 1; }
done
