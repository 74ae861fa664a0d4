#!/bin/sh
set -e

# Builds README.md's example in a separate project, which is allowed less than the demo is, and
# compares what it prints with what README.md shows.
package=$PWD
project=$(mktemp -d)
trap 'rm -rf "$project"' EXIT

code_block() { sed -n '/^```'"$1"'$/,/^```$/p' "$package/README.md" | grep -v '^```'; }

cd "$project"
mkdir src
cp "$package/package.stet" .
code_block stet > src/main.stet
stet add "$package" engine/layoutheap
stet build src/main.stet -o example

./example > actual
{ code_block text; echo; } | diff - actual
