#!/bin/sh
# Times ordinary jobs at their real sizes. That needs four idle cores, so the gate leaves it out. It
# runs in the package's folder.
set -eu

stet build --lib c sunprint.stet -o dist/c
cc -O2 -Wall -Wextra -Werror -iquote dist/c hosts/c/timing/a4_deadlines.c dist/c/libsunprint.a -pthread -lm -o dist/a4_deadlines
dist/a4_deadlines
