#!/bin/sh
# Makes 1,500 syncs beside 300,000 temporary files, in a few seconds. If each one planned a
# checkpoint, that would take minutes.
. test/helpers.sh
build_bench spool
expect_output 60 <<'END'
300 locks for each: 1,521 writes, 891,120 left
1,500 locks for each: 6,534 writes, 856,893 left
and a job that reuses a block, as more files go by: 8,093 writes, 841,031 left
END
