#!/bin/sh
set -e

# Checks that registering an array type takes about as long after thousands like it as it does alone.
folder=$(mktemp -d)
trap 'rm -rf "$folder"' EXIT

stet build bench/crowding.stet -o "$folder/crowding"
"$folder/crowding"
