#!/bin/sh
# Builds the library in FOLDER/c, and compiles programs from hosts/c/ into FOLDER. It runs in the
# package's folder.
#
#     hosts/c/build.sh FOLDER PROGRAM...
#
# So `hosts/c/build.sh dist demo timing/many_cutouts` makes dist/demo and dist/many_cutouts.
set -eu

out=$1
shift
stet build --lib c sunprint.stet -o "$out/c"
for program in "$@"; do
  cc -O2 -Wall -Wextra -Werror -iquote "$out/c" "hosts/c/$program.c" "$out/c/libsunprint.a" -pthread -lm \
    -o "$out/$(basename "$program")"
done
