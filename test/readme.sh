#!/bin/sh
# Runs the commands in README.md's sh blocks, and expects the output in its text blocks.
set -eu
readme=$(dirname "$0")/../README.md

blocks() { awk -v fence="\`\`\`$1" '/^```/ { inside = ($0 == fence); next } inside' "$readme"; }

blocks sh > commands
blocks text > expected
test -s expected

# The program is already built.
stet() { mkdir tmp && cp "$PROGRAM" tmp/main; }

export TMPDIR="$PWD"
(. ./commands) > printed
diff expected printed
