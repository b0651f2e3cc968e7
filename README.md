# justsync

A file system on a simulated disk, as a Stet package. Syncing a file writes a short record of just the operations that it depends on, and leaves everyone else's changes in memory. Each sync says what it pulled in, and why.

Add it with `stet add DIR local/justsync`, where DIR is this folder.

```stet
import local/justsync { Volume }

fn main() {
  var volume = Volume.format(4096)  // 4,096 blocks of 4 KiB
  volume.create("/upload")
  volume.resize("/upload", 12_000_000)  // Someone else's large write.

  volume.make_folder("/db")
  volume.create("/db/wal")
  volume.append("/db/wal", "set a=1;")
  report = volume.sync("/db/wal")
  Console.print("{report}")

  restarted = Volume.mount(volume.after_crash())
  Console.print(restarted.read("/db/wal").utf8_lossy())
}
```
```text
short commit: 3 operations in 1 write, 2 left in memory
  #3 make folder /db (for the sync: made or moved a folder above it)
  #4 create /db/wal (for the sync: gave it its name)
  #5 append 8 bytes to /db/wal (for the sync: made or changed the file)
set a=1;
```

The demo goes on to a vacated name, reused blocks and a checkpoint: `stet build demo/main.stet -o tmp/demo && tmp/demo`.

## Calls
These are Volume's, and justsync.stet describes each. They fail with a `Problem`, such as `:missing` or `:volume_full`.

| To | Call |
|-|-|
| Start | `format(block_count, log_blocks, name_blocks)`, where the last two are optional, or `mount(disk)` |
| Change things, in memory | `make_folder`, `create`, `append`, `write`, `resize`, `rename`, `remove` |
| Read | `read`, `file_size`, `kind`, `list` |
| Save | `sync(path)` for a file or a folder, or `checkpoint()` for everything. Both return a `Report` |
| See what a sync would do | `explain(path)` |
| Measure | `traffic()`, `pending_count()`, `free_blocks()` |
| Simulate a failure | `cut_power_after(steps)`, and `after_crash(crash)`, which loses, keeps or tears unflushed writes |

## What a sync pulls in
| This | Depends on the pending operations that |
|-|-|
| A sync of a file | wrote it, named it, or made or moved a folder above it |
| A sync of a folder | changed the names in it, named it, or made or moved a folder above it |
| A write or a resize | made or wrote the same file |
| A create or a rename | vacated the new name, or made or moved a folder above it |
| A rename | gave it its old name. It needs the file's bytes only if it replaces another file |
| A removal, or a rename that replaces something | wrote, named or emptied what goes away |
| Any of them, once unused space runs out | freed the blocks, or the room for names, that it reuses |

The sync then saves those in one of three ways:
- **A short commit** appends their records to a log. A file's last, partial page travels in its record, so a small append takes one write and one flush, or two of each if it fills a block.
- **A compaction** takes its place when the log is full. It writes a new table of what's saved, and still leaves unrelated changes in memory.
- **A full checkpoint** saves everything. It's used only if that writes fewer blocks.

A sync happens whole or not at all, unless it reuses blocks. Then it goes in rounds, each whole or not at all, so that a block is free on the disk before it's written again.

## Speed
From bench/main.stet, on one core, with a write of 1 GiB pending throughout. The times include the simulated disk.

| Workload | Time for each | Blocks written for each |
|-|-:|-:|
| Append 100 bytes and sync, a million times | 0.2 µs | 1.03 |
| Overwrite a page and sync, 200,000 times | 1.1 µs | 2.01 |
| Create a small file and sync, 200,000 times | 1.1 µs | 2.09 |

bench/databases.stet has several databases share a volume of 4 GiB with 200,000 small files and two large writes. It takes 1.0 s and 2.5 GB, of which 2.3 GB is the files' own bytes. bench/unusual.stet times tiny volumes, and loads that miss the shortcuts.

## What's proved
These hold for calls that return. The code isn't proved to finish, and its indexes and sums are checked at run time.
- Given the dependencies that were recorded, the search picks exactly the pending operations that a sync needs, directly or indirectly, and the cause that it gives for each is one of those dependencies. The shortcut for a sync of one operation is only taken if that's the only one wanted and it needs nothing that's pending. Recording the right ones, and writing what was picked, are only tested.
- If a list of commits replays successfully, replaying it again succeeds and changes nothing. Commits are numbered, and one that's already included is passed over. Reading them from the disk is only tested.
- The round that's worked out for an operation is no earlier than that of anything in the same sync that it's recorded as needing, and is later if it reuses that one's blocks. Writing the rounds in that order is only tested.

## What's only tested
- A synced file has its synced bytes at its synced path after a crash. NOTES.md says what happens if it's changed again.
- Wherever the power fails, each file that's found has exactly the size and bytes that one of its calls left, and is no older than its last finished sync.
- Random calls agree with a plain model, in what they read, what they refuse, what each sync pulls in and what a mount then finds. The model takes the report's word on where space was reused.
- Random calls get the same answers, reports and counts as from the plain version in tests/plain/, which is the package before it was tuned. The two leave the same bytes in the log and the data blocks once a sync has finished, and mount each other's disks.
- With the power cut at every write and flush of random syncs and checkpoints, the volume mounts, holds only whole rounds, and goes on working.
- The counts of writes above, and that no sync writes more than a checkpoint would.
