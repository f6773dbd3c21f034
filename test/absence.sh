#!/bin/sh
# Checks the built program, $PROGRAM, on a stream that loses its leader just as a replica returns.
set -eu

# Whichever replica was away for an hour, a comment is shown within three seconds of being written.
for away in 1 2 3; do
  for seed in $(seq 1 20); do
    printf '%s\n' 'section a' 'server x follows a' 'loss 5%' "at 1s crash a.$away for 1h" \
      'at 3601.1s crash a.leader for 1s' 'at 3603s comment a ann hi' > in
    "$PROGRAM" run in --seed "$seed" > out
    awk '/ann: hi/ { on_time = $1 + 0 <= 3606 } END { exit !on_time }' out \
      || { echo "a.$away was away, with seed $seed: $(grep 'ann: hi' out)"; exit 1; }
  done
done
