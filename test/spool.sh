#!/bin/sh
# Makes 1,500 syncs beside 300,000 temporary files, in a few seconds. If each one planned a
# checkpoint, that would take minutes.
set -e
work=$(mktemp -d)
trap 'rm -rf "$work"' EXIT
stet build bench/spool.stet -o "$work/spool"
timeout 60 "$work/spool" > "$work/printed"
diff - "$work/printed" <<'END'
300 locks for each: 1,521 writes, 891,120 left
1,500 locks for each: 6,534 writes, 856,893 left
and a job that reuses a block, as more files go by: 8,093 writes, 841,031 left
END
