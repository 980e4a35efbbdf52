#!/bin/sh
# A caller can read a timeline's changes, but only `add` can move them, since it checks the offset.
set -eu

mkdir -p tmp
trap 'rm -f tmp/caller.stet' EXIT

compiles() {
  cat > tmp/caller.stet <<END
import keyframes

fn main() {
  first = keyframes.change("a", "top", "0", "1px", 1s).changes[0]
  Console.print("{$1}")
}
END
  stet check tmp/caller.stet
}

compiles 'first.start'
if compiles 'first.delayed(-1s).start'; then
  echo "a caller can move a change to before its timeline starts, which panics"
  exit 1
fi
