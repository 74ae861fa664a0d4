#!/bin/sh
set -e

# Checks that registering an array type among thousands like it takes about as long as it would
# if it were private.
folder=$(mktemp -d)
trap 'rm -rf "$folder"' EXIT

stet build bench/crowding.stet -o "$folder/crowding"
"$folder/crowding"
