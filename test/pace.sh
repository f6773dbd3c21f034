#!/bin/sh
# Checks that long faults don't make a run of the built program, $PROGRAM, much slower. Each may take
# five times the processor time of three busy hours with no faults.
set -eu
. "$(dirname "$0")/helpers.sh"

declarations='delay 1ms
server x'

write_entries 108000 0 100000 'ban troll%d' > entries
with_no_faults=$(cost)

keeps_pace() { play_within $((5 * with_no_faults)) "$@"; }

keeps_pace 'at 90m cut moderation for 90m' 'at 90m crash moderation.1 for 1s'
keeps_pace 'at 0s crash moderation.1 for 3h' 'at 0s crash moderation.2 for 3h'
keeps_pace 'at 1s crash moderation.2 for 3h' 'at 1s crash moderation.3 for 3h' \
  'at 1h crash moderation.1 for 1s'

# Each kind of outage, of a follower, the leader, and a majority with or without the leader. Whoever
# leads restarts partway, so that there's an election with much to inherit.
for fault in crash cut; do
  for replicas in 3 1 '2 3' '1 2'; do
    outages=$(printf "at 1h $fault moderation.%s for 2h\n" $replicas)
    keeps_pace "$outages" 'at 2h crash moderation.leader for 1s'
  done
done

# A slow node that's far behind asks again many times before its first answer comes.
for node in x moderation.3; do
  keeps_pace "at 1s cut $node for 3h" "at 1s slow $node by 1m"
done

# From here on there's just one entry. Duplicates multiply whatever a slow replica is sent again.
echo 'at 2s comment a ann hi' > entries
keeps_pace 'section a' 'server y follows a' 'delay 5ms to 20ms' 'duplicates 100%' \
  'at 1s slow a.2 by 30s for 30m'
