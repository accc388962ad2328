#!/bin/sh
# README.md has to show its small estate whole, and the report that its command prints.
set -eu

project=$(cd "$(dirname "$0")/.." && pwd)

# Prints the README's first code block in this language.
block() {
  awk -v fence="\`\`\`$1" '$0 == fence { inside = 1; next } inside && $0 == "```" { exit } inside' \
    "$project/README.md"
}

block json | diff "$project/examples/small.json" -

# The program is already built, so it's linked where `stet build` would put it.
mkdir tmp
ln -s "$PROGRAM" tmp/main
ln -s "$project/examples" examples
block sh | grep -vx 'stet build' | sh -e > printed
block text | diff printed -
