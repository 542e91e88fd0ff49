#!/bin/sh
# The tests run vector code a lane at a time. This runs the real instructions, at real sizes.
set -e

out=$(mktemp -d)
trap 'rm -rf "$out"' EXIT

stet build bench/fit.stet -o "$out/fit"
"$out/fit" 2000

for program in year holiday large_history many_picks; do
  stet build "bench/$program.stet" -o "$out/$program"
  "$out/$program"
done

stet build bench/agree.stet -o "$out/agree"
"$out/agree" 200
stet build bench/agree.stet --no-avx512 -o "$out/agree"
"$out/agree" 50

# The plain simulation gives these plans too. The number of cores mustn't change them.
stet build bench/mornings.stet -o "$out/mornings"
"$out/mornings" 20 | grep 'digest 007e9eee3368457d$'
STET_CORES=1 "$out/mornings" 20 | grep 'digest 007e9eee3368457d$'

# Nor may it change the plans with three breaks ahead.
"$out/mornings" 20 10 16 40 53 100 113 | grep 'digest 1ab8be66f6248c5d$'
STET_CORES=1 "$out/mornings" 20 10 16 40 53 100 113 | grep 'digest 1ab8be66f6248c5d$'
