#!/bin/sh
# Runs the largest inputs, which set their own limits on time and memory. They're built, since
# `stet run` checks the whole of an IdMap each time that a handle is added.
set -eu

folder=$(mktemp -d)
trap 'rm -rf "$folder"' EXIT
for program in tests/large/*.stet; do
  stet build "$program" -o "$folder/program"
  "$folder/program"
done
