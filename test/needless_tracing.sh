#!/bin/sh
# Checks that no call traces shadows that it has no use for. It runs in the package's folder, at the
# same time as hosts.sh, so it builds the library somewhere else.
set -eu

out=$(mktemp -d)
trap 'rm -r "$out"' EXIT
hosts/c/build.sh "$out" timing/needless_tracing
STET_CORES=1 "$out/needless_tracing"
