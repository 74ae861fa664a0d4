#!/bin/sh
set -e

# Builds README.md's example in a separate project, which is allowed less than the demo is, and
# compares what it prints with what README.md shows.
. test/helpers/caller.sh

code_block() { sed -n '/^```'"$1"'$/,/^```$/p' "$package/README.md" | grep -v '^```'; }

code_block stet > src/main.stet
build src/main.stet
"$program" > actual
{ code_block text; echo; } | diff - actual
