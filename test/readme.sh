#!/bin/sh
# Runs README.md's examples in order, on the built program, $PROGRAM. Each has to succeed, and to
# print just what's shown, on standard output and standard error together.
set -eu

spinner() { "$PROGRAM" "$@"; }

# An example is an indented block that begins with a prompt.
awk '/^    \$ / { inside = 1 } !/^    / { inside = 0 } inside { print substr($0, 5) }' \
  "$(dirname "$0")/../README.md" > shown

for command in start background log "log .* next" status readings steps export; do
  grep -q "^\$ spinner lab $command " shown || { echo "no example matches: $command"; exit 1; }
done

sed -n 's/^\$ //p' shown | while read -r line; do
  echo "\$ $line"
  eval "$line" 2>&1 < /dev/null || echo "(exit code $?)"
done > printed

diff shown printed
