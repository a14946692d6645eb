#!/bin/sh
# Runs the demo at its real sizes, within the times that it's allowed on four cores. That takes
# minutes, so the gate leaves it out. It runs in the package's folder.
set -eu

hosts/c/build.sh dist demo

out=$(mktemp -d)
trap 'rm -r "$out"' EXIT
mkdir "$out/usual" "$out/one-core" "$out/large"

timeout 20 dist/demo "$out/usual" >"$out/usual/report"
STET_CORES=1 dist/demo "$out/one-core" >"$out/one-core/report"
diff -r "$out/usual" "$out/one-core"

# A4 at 300 dpi, which is 8.7 million pixels, has the same open corner, and so the same stop.
timeout 300 dist/demo "$out/large" 11.811 >"$out/large/report"
diff "$out/usual/report" "$out/large/report"
echo "The demo was in time at both sizes."
