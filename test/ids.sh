#!/bin/sh
# Checks that every public function that returns a stream takes an id, with no default. The claims
# take over from there, but they can't see who chose an id.
set -eu

modules=$(grep -l '^pub module' ./*.stet)
interface=$(for module in $modules; do stet doc "$module" --quiet; done)
if ! makers=$(echo "$interface" | grep -E '^(pub|export) fn .*\) -> .*\bStream\b'); then
  echo "found no function that returns a stream"
  exit 1
fi

if echo "$makers" | grep -vE '[( ]id: Int[,)]'; then
  echo "each function above makes a stream without its user choosing an id"
  exit 1
fi
