#!/bin/sh
# Releases each of README.md's examples as a program of its own, as a user would, and runs it.
set -eu

package=$PWD
work=$(mktemp -d)
trap 'rm -rf "$work"' EXIT

# Prints what the example with this number prints.
release_and_run() {
  cd "$work"
  stet new "app$1" tool empty >&2
  cd "app$1"
  stet add "$package" ops/autoscale >&2
  awk -v wanted="$1" '/^```/ { is_in = $0 == "```stet" && ++seen == wanted; next } is_in' \
    "$package/README.md" > src/main.stet
  stet release >&2
  out/main
}

# A new example needs a check of its own below.
test "$(grep -c '^```stet$' README.md)" = 2

first=$(release_and_run 1)
echo "$first"
test "$first" = "run 15: the demand is higher"

# This one reads the real clock. The shop opens at 09:00 in New York, and needs 5 minutes' notice.
second=$(release_and_run 2)
echo "$second"
echo "$second" | grep -Eqx 'call again by [0-9-]{10}T1[23]:55:00(\.000)?Z'
