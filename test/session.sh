#!/bin/sh
set -e

# Runs the whole of a browser's session. What it should print was recorded before the heap was
# tuned, and covers the data that's read, where objects go and the report's totals. Only the totals
# for rare types are newer, as the rule for them has changed since.
folder=$(mktemp -d)
trap 'rm -rf "$folder"' EXIT

stet build bench/session.stet -o "$folder/session"
"$folder/session" > "$folder/actual"
diff test/session.expected "$folder/actual"
