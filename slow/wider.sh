#!/bin/sh
# Releases programs whose wide records are of each sort that README.md promises. This takes minutes,
# so the gate doesn't run it. Run it from the project's folder.
set -eu
. test/helpers/programs.sh

# Declares 59 fields, of these types in turn.
mixed() {
  set -- 'Int = 0' 'F64 = 0.0' 'Bool = false' 'List<Int> = []' 'Job = Job {}' "$@"
  for at in $(seq 59); do
    printf 'f%s: %s, ' "$at" "$1"
    set -- "$@" "$1"
    shift
  done
}

job='data Job { id: Int = 0 } where id >= 0'

expect_release "data State { n: Int = 0, $(fields 59 'F64 = 0.0') }"
expect_release "data State { n: Int = 0, $(fields 59 'Int = 0') } where n >= 0, f1 <= f2"
expect_release "$job
data State { $(mixed 'Text = ""' 'Size = 0') n: Int = 0 }"
expect_release "$job
data Item { $(mixed) last: Int = 0 }
data State { n: Int = 0, items: List<Item> = [] }"
expect_release "data State { n: Int = 0, $(fields 149 'Int = 0') }"
