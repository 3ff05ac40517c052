#!/bin/sh
# Checks README.md's figure for how far a file can unpack. It's ten times as fast when it's built.
set -eu

stet build test/blank/main.stet -o tmp/blank > /dev/null
tmp/blank
