#!/bin/sh
# Checks that a rush of comments and a long fault cost the built program, $PROGRAM, about as much
# together as apart. This goes by processor time, which gigabytes of copies would use up too.
set -eu
. "$(dirname "$0")/helpers.sh"

declarations='section a
server x follows a'

# Sets the comments: how many, and how many microseconds apart.
rush() { write_entries "$1" 1000000 "$2" 'comment a ann Goal!' > entries; }

# A run with these events may take three times this many milliseconds.
costs_about() {
  allowed=$((3 * $1))
  shift
  play_within "$allowed" "$@"
}

rush 50000 0
costs_about "$(cost 'at 1050ms crash a.leader for 1h')" 'at 1050ms cut a.leader for 1h'

rush 10000 500
costs_about "$(cost 'at 1s crash a for 3h')" 'at 1s crash a.2 for 3h' 'at 1s crash a.3 for 3h'

rush 10000 0
costs_about "$(cost 'at 1s cut x for 10m')" 'at 1s slow x by 5m'

# Every kind of fault strikes each kind of node, with a rush in one round or spread over fifty.
for gap in 0 250; do
  for targets in x a a.leader a.2 'a.2 a.3' moderation; do
    for fault in 'crash %s for 30m' 'cut %s for 30m' 'slow %s by 2m for 30m'; do
      events=$(printf "at 1050ms $fault\n" $targets)
      : > entries
      fault_alone=$(cost "$events")
      rush 20000 "$gap"
      rush_alone=$(cost)
      costs_about $((fault_alone + rush_alone)) "$events"
    done
  done
done
