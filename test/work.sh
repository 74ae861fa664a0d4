#!/bin/sh
set -e

# Checks constant time by counting instructions, which gives the same answer on a busy machine. For
# each kind of call and size of slot, the worst call in a crowded heap may take only a branch or two
# more than the worst in an empty one.
slack=32

if ! command -v valgrind > /dev/null; then
  echo "valgrind isn't installed" > "$SKIP_FILE"
  exit 0
fi

. test/helpers/scratch.sh

build tests/programs/work.stet

# Callgrind writes a total at each reading of the clock, so every second total is one call's.
valgrind -q --tool=callgrind --dump-before='*Clock_micros*' --combine-dumps=yes \
  --callgrind-out-file="$folder/profile" "$program" > "$folder/calls"
awk '/^totals:/ && ++seen % 2 == 0 { print $2 }' "$folder/profile" > "$folder/counts"

if [ "$(wc -l < "$folder/counts")" -ne "$(wc -l < "$folder/calls")" ]; then
  echo "callgrind didn't see each reading of the clock, so its function may have been renamed"
  exit 1
fi

paste -d ' ' "$folder/calls" "$folder/counts" | awk -v slack=$slack '
  $2 == "nothing" { overhead = $4; next }
  {
    kind = $2 " " $3
    if (!(kind in seen)) { seen[kind]; kinds[++kind_count] = kind }
    if ($4 - overhead > worst[$1, kind]) worst[$1, kind] = $4 - overhead
  }
  END {
    for (at = 1; at <= kind_count; at++) {
      empty = worst["empty", kinds[at]]
      crowded = worst["crowded", kinds[at]]
      is_constant = empty > 0 && crowded > 0 && crowded <= empty + slack
      printf "%-12s %6d empty %8d crowded%s\n", kinds[at], empty, crowded, is_constant ? "" : "  FAILED"
      if (!is_constant) failed = 1
    }
    exit failed || kind_count != 36
  }'
