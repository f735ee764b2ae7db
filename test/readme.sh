#!/bin/sh
# README.md's first example runs as it's shown, and prints what README.md says.
set -eu
. test/helpers/programs.sh

awk '/^```$/ { exit } is_code { print } /^```stet$/ { is_code = 1 }' "$package/README.md" > src/main.stet
expected=$(awk -F '`' '/^It prints / { print $2; print $4 }' "$package/README.md")
printed=$(stet run src/main.stet)
test -n "$expected"
test "$printed" = "$expected"
