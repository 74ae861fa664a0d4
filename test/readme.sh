#!/bin/sh
set -e

# Builds each of README.md's examples in a separate project, which is allowed less than the demo is,
# and compares what it prints with the text that follows it there.
. test/helpers/caller.sh

awk '
  /^```stet$/ { file = "example" ++count ".source"; next }
  /^```text$/ { file = "example" count ".text"; next }
  /^```$/ { file = "" }
  file { print > file }
' "$package/README.md"

for source in example*.source; do
  cp "$source" src/main.stet
  build src/main.stet

  # This drops the blank line at the end of a printed report, which README.md doesn't show.
  printed=$("$program")
  printf '%s\n' "$printed" | diff "${source%.source}.text" -
done
