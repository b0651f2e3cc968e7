#!/bin/sh
# Takes 330,000 steps beside a million pending operations or a write of 1 GiB, in about 20 seconds.
# If each step looked at them all, or at all of its pages, that would take many minutes.
. test/helpers.sh
build_bench steps
expect_output 120 <<'END'
a write of 1 GiB, a page at a time: 262,146 steps, 262,146 writes
a write of 1 GiB that's all been overwritten: 12,289 steps, 786,436 writes
1,024 writes of 1 MiB that are removed too late: 4,117 steps, 263,426 writes
a write of 1 GiB, and then a million overwrites of a page: 4,151 steps, 265,620 writes
a million appends of a byte: 16 steps, 260 writes
a million scattered overwrites: 15,875 steps, 1,016,131 writes
half a million small files: 238 steps, 289,555 writes
a third of a million temporary files: 38 steps, 2,395 writes
a million overwrites through one spare block: 31,491 steps, 2,229,482 writes
END
