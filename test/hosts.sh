#!/bin/sh
# Builds the library for C, and runs the C programs against it. It runs in the package's folder.
set -eu

stet build --lib c sunprint.stet -o dist/c

# Doses and times have 64 bits. C would do sums with a constant that's an enum in 32.
if grep '^enum { sunprint_.* = ' dist/c/sunprint.h; then
  echo "C sees that constant as an int." >&2
  exit 1
fi

compile() {
  cc -O2 -Wall -Wextra -Werror -iquote dist/c "hosts/c/$1.c" dist/c/libsunprint.a -pthread -lm -o "dist/$1"
}

compile abuse
dist/abuse

compile test
dist/test

compile crowd
STET_CORES=1 dist/crowd

# The demo's pictures are the same on any number of cores.
compile demo
mkdir -p dist/pictures dist/one-core
dist/demo dist/pictures >dist/report
STET_CORES=1 dist/demo dist/one-core >/dev/null
diff -r dist/pictures dist/one-core

# A4 at 300 dpi, which is 8.7 million pixels, has the same open corner, and so the same stop.
large=$(mktemp -d)
trap 'rm -r "$large"' EXIT
dist/demo "$large" 11.811 >"$large/report"
diff dist/report "$large/report"
