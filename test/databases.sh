#!/bin/sh
# Runs the largest load through a real build. The plain version printed exactly this.
. test/helpers.sh
build_bench databases
expect_output 0 <<'END'
leave a write of 1 GiB pending: 0 writes
make 200,000 small files: 0 writes
append and sync 200,000 times: 204,976 writes
checkpoint: 464,481 writes
leave another 1 GiB pending: 0 writes
append and sync 200,000 more: 260,997 writes
replace a small file 50,000 times: 128,087 writes
make a database of 10,000 pages: 10,001 writes
run 20,000 transactions: 196,440 writes
write and sync along a log 100,000 times: 237,030 writes
overwrite hot pages 300,000 times: 1,372 writes
the pages' first and last bytes add up to 290522244
read 1,000,000 scattered pages: 0 writes
519560 blocks are free, and / has db etc log mail upload
crash and mount: 0 writes
END
