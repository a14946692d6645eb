#!/bin/sh
# Times ordinary jobs at their real sizes. That needs four idle cores, so the gate leaves it out. It
# runs in the package's folder.
set -eu

hosts/c/build.sh dist timing/a4_deadlines
dist/a4_deadlines
