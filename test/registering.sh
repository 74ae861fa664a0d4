#!/bin/sh
set -e

# Checks what registering costs a built program. It counts processor time, since other scripts run
# beside this one.
if ! env time -f '' true 2> /dev/null; then
  echo "GNU time isn't installed" > "$SKIP_FILE"
  exit 0
fi

. test/helpers/scratch.sh

build tests/programs/registering.stet

# The arguments are a set of types, and a condition on its `seconds` and its peak `mib`.
expect_cost() {
  env time -f '%U %S %M' -o "$folder/cost" "$program" "$1"
  awk -v set="$1" '{
    seconds = $1 + $2
    mib = $3 / 1024
    printf "%s: %.2f s, %d MiB\n", set, seconds, mib
    exit !('"$2"')
  }' "$folder/cost"
}

expect_cost falling 'seconds < 2'
expect_cost rising 'seconds < 2'
expect_cost longest 'seconds < 0.2 && mib < 32'
expect_cost private 'seconds < 1 && mib < 200'

# The longest list's slot is 1,280 MiB.
expect_cost allocated 'mib < 1400'
