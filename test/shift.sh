#!/bin/sh
set -e

# Checks that a copy shifts a long list at least five times as fast as reads and writes do.
. test/helpers/scratch.sh

build bench/shift.stet
"$program"
