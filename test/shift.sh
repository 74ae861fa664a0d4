#!/bin/sh
set -e

# Checks that a copy shifts a long list at least five times as fast as reads and writes do.
folder=$(mktemp -d)
trap 'rm -rf "$folder"' EXIT

stet build bench/shift.stet -o "$folder/shift"
"$folder/shift"
