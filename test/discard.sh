#!/bin/sh
# Makes 50,000 discards beside a million pending operations, in a few seconds. If each looked at
# them all, that would take many minutes.
. test/helpers.sh
build_bench discard
expect_output 60 <<'END'
16 pages, beside a million appends: 10,000 dropped, 1,000,003 left
a write that's older than a million appends: 10,000 dropped, 1,010,002 left
16 blocks that a million overwrites lent: 10,000 dropped, 1,000,000 left
an overwrite whose block a log took: 20,000 dropped, 1,000,000 left
the same, a million appends later: 1 dropped, 1,000,000 left
a million appends: 1,000,000 dropped, 3 left
1 GiB that was overwritten into a removed file's blocks: 1 dropped, 1 left
END
