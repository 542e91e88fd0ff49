#!/bin/sh
# Checks that README.md's example prints what README.md says. It's built inside this project, which
# is quick. slow/release.sh tries it as a separate app.
set -e

mkdir -p tmp
out=$(mktemp -d tmp/readme_XXXXXX)
trap 'rm -rf "$out"' EXIT

sed -n '/^```stet$/,/^```$/{/^```/!p}' README.md | sed 's|study/forecaster|forecaster|' >"$out/example.stet"
stet build "$out/example.stet" -o "$out/example"
"$out/example" >"$out/printed.txt"
sed -n '/^```text$/,/^```$/{/^```/!p}' README.md | diff - "$out/printed.txt"
