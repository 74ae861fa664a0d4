#!/bin/sh
set -e

# Runs the whole of a browser's session, and checks the line that it prints for each page load. That
# has the report's totals, and a checksum of the data that's read and of where objects go.
. test/helpers/scratch.sh

build bench/session.stet
"$program" > "$folder/actual"
diff test/session.expected "$folder/actual"
