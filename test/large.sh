#!/bin/sh
# Runs the largest inputs, which set their own limits on time and memory. They're built, since
# `stet run` checks the whole of an IdMap each time that a handle is added.
set -eu

folder=$(mktemp -d)
trap 'rm -rf "$folder"' EXIT
for name in large batches retries stalled bytes; do
  stet build "bench/$name.stet" -o "$folder/$name"
  "$folder/$name"
done
