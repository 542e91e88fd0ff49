#!/bin/sh
# The tests run vector code a lane at a time. This runs the real instructions, at real sizes.
set -e

out=$(mktemp -d)
trap 'rm -rf "$out"' EXIT

stet build bench/fit.stet -o "$out/fit"
"$out/fit" 2000

stet build bench/year.stet -o "$out/year"
"$out/year"
