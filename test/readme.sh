#!/bin/sh
# Each program in README.md prints the text that's shown after it.
set -eu

# Prints the nth block that's fenced as this language.
block() {
  awk -v fence='```'"$1" -v n="$2" '/^```/ { inside = $0 == fence && ++seen == n; next } inside' README.md
}

mkdir -p tmp/readme
count=$(grep -c '^```stet$' README.md)
for n in $(seq "$count"); do
  block stet "$n" | sed 's|^import control/|import |' > tmp/readme/main.stet
  stet run tmp/readme/main.stet > tmp/readme/printed
  block text "$n" | diff - tmp/readme/printed
done
