#!/bin/sh
# Writes a counter a million times in the last, partial page of a short file and of a long one.
set -e
work=$(mktemp -d)
trap 'rm -rf "$work"' EXIT
stet build bench/counter.stet -o "$work/counter"
for size in 4000 1003000; do
  timeout 60 "$work/counter" $size > "$work/printed"
  diff - "$work/printed" <<'END'
8,000,000 bytes are pending
a crash finds the last count, and the other bytes as they were: true
END
done
