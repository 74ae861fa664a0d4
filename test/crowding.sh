#!/bin/sh
set -e

# Checks that registering an array type among thousands like it takes about as long as it would
# if it were private.
. test/helpers/scratch.sh

build tests/programs/crowding.stet
"$program"
