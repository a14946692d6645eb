#!/bin/sh
# Builds the library for C, and runs the C programs against it. It runs in the package's folder.
set -eu

hosts/c/build.sh dist abuse test timing/many_cutouts demo

# Doses and times have 64 bits. C would do sums with a constant that's an enum in 32.
if grep '^enum { sunprint_.* = ' dist/c/sunprint.h; then
  echo "C sees that constant as an int." >&2
  exit 1
fi

dist/abuse
dist/test
STET_CORES=1 dist/many_cutouts

# Prints README.md's first block of code in some language.
first_block() {
  awk -v fence="\`\`\`$1" 'is_in && /^```/ { exit } is_in { print } $0 == fence { is_in = 1 }' README.md
}

# README.md shows the example as it is, with commands that run it, and all that it prints.
first_block c | diff - hosts/c/example.c
rm -f dist/example
first_block sh | sh -e
dist/example >dist/report
first_block text | diff - dist/report

# The demo's pictures are the same on any number of cores. slow/demo.sh curls its fern at larger sizes.
mkdir -p dist/pictures dist/one-core
dist/demo dist/pictures 2 >dist/report
STET_CORES=1 dist/demo dist/one-core 2 >/dev/null
diff -r dist/pictures dist/one-core

# Its last picture is the dry print again, but toned.
test -s dist/pictures/6-toned.ppm
if cmp -s dist/pictures/4-dry.ppm dist/pictures/6-toned.ppm; then
  echo "The demo's tea doesn't show." >&2
  exit 1
fi

# A4 at 300 dpi, which is 8.7 million pixels, has the same open corner, and so the same stop. Its
# leaves are flat and lifted.
large=$(mktemp -d)
trap 'rm -r "$large"' EXIT
dist/demo "$large" 4 no-curl >dist/report
dist/demo "$large" 11.811 no-curl >"$large/report"
diff dist/report "$large/report"
test "$(head -n 2 "$large/6-toned.ppm" | tail -n 1)" = "2480 3508"
