#!/bin/sh
# Writes a counter a million times in the last, partial page of a short file and of a long one.
. test/helpers.sh
build_bench counter
for size in 4000 1003000; do
  expect_output 60 $size <<'END'
8,000,000 bytes are pending
a crash finds the last count, and the other bytes as they were: true
END
done
