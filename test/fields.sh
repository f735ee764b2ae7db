#!/bin/sh
# A field that no step names doesn't stop a release, whatever its type or its rule.
set -eu
. test/helpers/programs.sh

expect_release 'data State { n: Int = 0, room: Size = 0 }'
expect_release 'data State { n: Int = 0, shade: u8 = 0 }'
expect_release 'data State { n: Int = 0, clock: Duration = 0s }'
expect_release 'type Quantity = Int where 0 <= it <= 999
data State { n: Int = 0, stock: Quantity = 0 }'
expect_release 'data Job { id: Int } where id >= 0
data State { n: Int = 0, jobs: List<Job> = [] }'
expect_release 'fn area(width: Int, height: Int) -> Int { width * height }
data Plot { width: Int, height: Int } where area(width, height) > 0
data State { n: Int = 0, plots: List<Plot> = [] }'
expect_release 'fn next(number: Int) -> Int { number + 1 }
data State { n: Int = 0, policy: fn(Int) -> Int = next, hooks: List<fn(Int) -> Int> = [next] }'
