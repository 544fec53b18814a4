#!/bin/sh
# Runs memory.stet in an optimized build too, which moves some values that other builds copy.
set -eu

work=$(mktemp -d)
trap 'rm -rf "$work"' EXIT

stet build test/memory.stet -o "$work/memory"
"$work/memory"
