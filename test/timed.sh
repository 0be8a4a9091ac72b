#!/bin/sh
# Runs the program in timed/. It's built first, since its limits are for optimized code.
set -eu

built=$(mktemp -d)
trap 'rm -rf "$built"' EXIT

stet build test/timed/main.stet -o "$built/timed"
"$built/timed"
