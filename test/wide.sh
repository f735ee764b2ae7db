#!/bin/sh
# A state with many fields doesn't stop a release.
set -eu
. test/helpers/programs.sh

expect_release "data State { n: Int = 0, $(fields 59 'Int = 0') }"
