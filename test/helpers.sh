# What the scripts share to write entries, play them on the built program, $PROGRAM, and time it.
# Each script sets $declarations, which begin its scenarios.

# write_entries COUNT FIRST GAP ACTION prints COUNT events, from the time FIRST and GAP apart, both
# in microseconds. A %d in ACTION stands for each one's index.
write_entries() {
  awk -v count="$1" -v first="$2" -v gap="$3" -v action="$4" \
    'BEGIN { for (i = 0; i < count; i++) printf "at %.0fus " action "\n", first + i * gap, i }'
}

# Plays its arguments, as lines, and then the file `entries`. It leaves the scenario in the file `in`
# and the report in `out`, and fails if the run stalls or breaks a rule.
play() {
  { printf '%s\n' "$declarations" "$@"; cat entries; } > in
  "$PROGRAM" run in > out && grep -q '^Settled' out
}

# Plays the same way, and prints the milliseconds of processor time that it took. The second line of
# `times` has what the children used, in the program and in the system, as in 0m1.25s 0m0.10s.
cost() {
  (play "$@" && times > used) || { echo "didn't settle: $*" >&2; exit 1; }
  awk -F '[ms ]+' 'NR == 2 { print int(1000 * (60 * ($1 + $3) + $2 + $4)) }' used
}

# play_within MILLISECONDS LINE... allows that much processor time, rounded up to a second.
play_within() {
  seconds=$(($1 / 1000 + 1))
  shift
  (ulimit -t "$seconds" && play "$@") || { echo "didn't settle in ${seconds}s: $*"; exit 1; }
}
