#!/bin/sh
# Chooses space 60,000 times beside a million pending operations, which takes about 10 seconds. If
# each choice looked at them all, it would take over an hour.
. test/helpers.sh
build_bench reuse
expect_output 120 <<'END'
overwrites of one page: 40,000 writes
overwrites of every page of a file: 40,000 writes
removals that all depend on an upload: 20,001 writes
appends that depend on what the log's syncs save: 40,244 writes
files that each took the last one's block: 20,000 writes
files that all gave a block to one write: 20,000 writes
END
