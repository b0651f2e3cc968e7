#!/bin/sh
# Takes 100,000 steps past canceled uploads of 4 GiB, in a few seconds. If each step went through
# the upload's blocks, that would take minutes.
. test/helpers.sh
build_bench canceled
expect_output 60 <<'END'
kept: 16,386 steps, 1,048,652 writes
removed: 16,386 steps, 1,048,652 writes
cut to nothing: 16,386 steps, 1,048,652 writes
replaced: 16,386 steps, 1,048,652 writes
in 800 pieces: 16,398 steps, 1,049,451 writes
in 4,096 pieces: 16,450 steps, 1,052,747 writes
END
