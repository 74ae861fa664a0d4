#!/bin/sh
set -e

# Runs the whole of a browser's session, and checks the line that it prints for each page load. That
# has the report's totals, and a checksum of the data that's read and of where objects go.
folder=$(mktemp -d)
trap 'rm -rf "$folder"' EXIT

stet build bench/session.stet -o "$folder/session"
"$folder/session" > "$folder/actual"
diff test/session.expected "$folder/actual"
