#!/bin/sh
# Runs the programs in timed/. They're built first, since their limits are for optimized code.
set -eu

built=$(mktemp -d)
trap 'rm -rf "$built"' EXIT

for name in examples routes; do
  stet build "test/timed/$name.stet" -o "$built/$name"
  "$built/$name"
done
