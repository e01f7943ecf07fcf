#!/bin/sh
# Runs the largest input, which sets its own limits on time and memory. It has to be built, since
# `stet run` checks the whole of an IdMap each time that a handle is added.
set -eu

folder=$(mktemp -d)
trap 'rm -rf "$folder"' EXIT
stet build bench/large.stet -o "$folder/large"
"$folder/large"
