#!/bin/sh
# Checks that a rush of comments and a long fault cost the built program, $PROGRAM, about as much
# together as apart. This goes by processor time, which gigabytes of copies would use up too.
set -eu

# Sets the comments: how many, and how many microseconds apart.
rush() {
  awk -v count="$1" -v gap="$2" \
    'BEGIN { for (i = 0; i < count; i++) print "at " 1000000 + i * gap "us comment a ann Goal!" }' \
    > comments
}

# Plays the comments with these events, and expects the run to settle.
play() {
  { printf 'section a\nserver x follows a\n'; printf '%s\n' "$@"; cat comments; } > in
  "$PROGRAM" run in > out && grep -q '^Settled' out
}

# The milliseconds that it takes. The second line of `times` is the children's, as in 0m1.25s 0m0.10s.
cost() {
  (play "$@" && times > used)
  awk -F '[ms ]+' 'NR == 2 { print int(1000 * (60 * ($1 + $3) + $2 + $4)) }' used
}

# It may take three times this many milliseconds, rounded up to a second.
costs_about() {
  limit=$((3 * $1 / 1000 + 1))
  shift
  (ulimit -t "$limit" && play "$@") || { echo "didn't settle in ${limit}s: $*"; exit 1; }
}

rush 50000 0
costs_about "$(cost 'at 1050ms crash a.leader for 1h')" 'at 1050ms cut a.leader for 1h'

rush 10000 500
costs_about "$(cost 'at 1s crash a for 3h')" 'at 1s crash a.2 for 3h' 'at 1s crash a.3 for 3h'

rush 10000 0
costs_about "$(cost 'at 1s cut x for 10m')" 'at 1s slow x by 5m'

# Every kind of fault strikes each kind of node, with a rush in one round or spread over fifty.
for gap in 0 250; do
  rush 20000 "$gap"
  mv comments all
  for targets in x a a.leader a.2 'a.2 a.3' moderation; do
    for fault in 'crash %s for 30m' 'cut %s for 30m' 'slow %s by 2m for 30m'; do
      events=$(printf "at 1050ms $fault\n" $targets)
      : > comments
      apart=$(cost "$events")
      cp all comments
      costs_about $((apart + $(cost))) "$events"
    done
  done
done
