#!/bin/sh
# Releases apps that add this package as README.md says. An app's release proves much of the package
# again, without proofs/found/, so it can fail where this project's own proofs pass.
set -e

package=$(cd "$(dirname "$0")/.." && pwd)
apps=$(mktemp -d)
trap 'rm -rf "$apps"' EXIT

# Reads an app's whole program from standard input.
release_app() {
  echo "Releasing $1"
  cat >"$apps/$1.stet"
  stet new "$apps/$1" tool >/dev/null
  cd "$apps/$1"
  stet add "$package" study/forecaster >/dev/null
  rm src/main.tests
  cp "$apps/$1.stet" src/main.stet

  # A new machine has none of the proofs that this one has cached.
  stet release --fresh
  stet build
  out/main >released.txt
  tmp/main >built.txt
  test -s released.txt
  cmp released.txt built.txt
}

sed -n '/^```stet$/,/^```$/{/^```/!p}' "$package/README.md" | release_app readme

echo "Every app was released."
