# justsync

A file system on a simulated disk, as a Stet package. Syncing a file writes a short record of just the operations that it depends on, and leaves everyone else's changes in memory. Each sync says what it pulled in, and why.

Add it with `stet add DIR local/justsync`, where DIR is this folder.

```stet
import local/justsync { Volume }

fn main() {
  var volume = Volume.format(4096)  // 4,096 blocks of 4 KiB
  volume.create("/upload")
  volume.resize("/upload", 12_000_000)  // Someone else's large write.

  volume.make_folder("/db")
  volume.create("/db/wal")
  volume.append("/db/wal", "set a=1;")
  report = volume.sync("/db/wal")
  Console.print("{report}")

  restarted = Volume.mount(volume.after_crash())
  Console.print(restarted.read("/db/wal").utf8_lossy())
}
```
```text
short commit: 3 operations in 1 write, 2 left in memory
  #3 make folder /db (for the sync: made or moved a folder above it)
  #4 create /db/wal (for the sync: gave it its name)
  #5 append 8 bytes to /db/wal (for the sync: made or changed the file)
set a=1;
```

The demo goes on to a vacated name, reused blocks and a checkpoint: `stet build demo/main.stet -o tmp/demo && tmp/demo`.

## Calls
These are Volume's, and justsync.stet describes each. They fail with a `Problem`, such as `:missing` or `:volume_full`.

| To | Call |
|-|-|
| Start | `format(block_count, log_blocks, name_blocks)`, where the last two are optional, or `mount(disk)` |
| Change things, in memory | `make_folder`, `create`, `append`, `write`, `resize`, `rename`, `remove` |
| Drop a file's unsaved writes | `discard(path)` |
| Read | `read`, `file_size`, `kind`, `list` |
| Save | `sync(path)` for a file or a folder, or `checkpoint()` for everything. Both return a `Report` |
| Save a little at a time | `write_back(budget)`, which returns one too, and `least_budget()` |
| See what a sync would do | `explain(path)` |
| Measure | `traffic()`, `pending_count()`, `pending_bytes()`, `free_blocks()` |
| Simulate a failure | `cut_power_after(steps)`, and `after_crash(crash)`, which loses, keeps or tears unflushed writes |

## What a sync pulls in
| This | Depends on the pending operations that |
|-|-|
| A sync of a file | wrote it, named it, or made or moved a folder above it |
| A sync of a folder | changed the names in it, named it, or made or moved a folder above it |
| A write or a resize | made or wrote the same file |
| A create or a rename | vacated the new name, or made or moved a folder above it |
| A rename | gave it its old name. It needs the file's bytes only if it replaces another file |
| A removal, or a rename that replaces something | wrote, named or emptied what goes away |
| Any of them, once unused space runs out | freed the blocks, or the room for names, that it reuses |

The sync then saves those in one of three ways:
- **A short commit** appends their records to a log. A file's last, partial page travels in its record, so a small append takes one write and one flush, or two of each if it fills a block. A record leaves those bytes out if a later one in the commit replaces or removes the page.
- **A compaction** takes its place when the log is full. It writes a new table of what's saved, and still leaves unrelated changes in memory.
- **A full checkpoint** saves everything. It's used only if that writes fewer blocks.

A sync happens whole or not at all, unless it reuses blocks. Then it goes in rounds, each whole or not at all, so that a block is free on the disk before it's written again.

**Sync a file before you move it into place.** A rename into a vacated name doesn't save the file's bytes. If you move /config to /config.bak and an unsynced /new to /config, and then sync the folder, a crash leaves /config empty.

## Saving the backlog in steps
Nothing is saved unless you ask. `write_back(budget)` takes a step that writes at most that many blocks of any kind. Call this between transactions to keep the backlog under a limit:

```stet
fn limit_backlog(edit volume: Volume) {
  while volume.pending_bytes() > 4 << 20 or volume.pending_count() > 10_000 {
    volume.write_back(max(64, volume.least_budget()))
  }
}
```

- **It saves the oldest operations,** skipping none, by a short commit or a compaction. If they reuse blocks it goes in rounds, which keep their order too.
- **It looks ahead,** since a longer run can cost less by removing or replacing pages. It takes the longest run that it finds to fit, and stops looking 1,024 operations past that. To stay quick it saves up to 1,024 operations for each block of its budget. It only goes past that to lower the run's writes plus the pages of the operation that comes next.
- **It writes pages ahead** with what's left: the whole pages of the oldest operation that's still pending, lowest first, even those that a later one replaces. They leave memory and aren't written again unless they change. A crash shows none of them until the operation is saved. The report's `pages_ahead` counts them, and its `writes` includes them.
- **It fails with `:budget_too_small`** if something is pending and it can do neither. `least_budget()` is the smallest budget that would do. That's usually 1, but when the log is full it can be a whole compaction, which writes the table of all that's saved.

## Discarding unsaved writes
`discard(path)` drops all of a file's pending appends, writes and resizes, and returns how many there were. Use it to abort a transaction, or before you remove a canceled upload. It writes nothing.

- **The file goes back to what was last saved,** or is empty if nothing was. That may have been by a step, a checkpoint or another file's sync, so it can be newer than your own last sync. Pages that were only written ahead don't count.
- **Its create and renames stay pending,** so it keeps its path. A file that it replaced doesn't come back.
- **It isn't an operation.** Those that it drops leave memory, `pending_count()` and `pending_bytes()`, and their numbers aren't given out again. `free_blocks()` counts the file at its restored size.
- **It can fail as `resize` does.** Once unused space has run out, other files' pending writes may take blocks that this one cut off or overwrote. A discard moves those writes to unused blocks, counting any that it frees itself, and fails with `:volume_full` if there are too few. Blocks that a pending operation freed aren't unused until it's saved.

### Another sync can save your transaction first
**Even an unrelated sync on a roomy volume can save the writes that you meant to abort,** since any sync becomes a checkpoint when that's cheaper. A discard then returns 0, and the old bytes are gone. To tell beforehand, ask this just before the sync, with no other change in between:

```stet
// Whether a sync of `synced`, made now, might save a pending write to the file at `path`.
fn might_save(volume: Volume, synced: Str, path: Str) -> Bool {
  saved = Set.of(volume.explain(synced).pulled.map(it => it.id))
  volume.explain(path).pulled.any(it => {
    is_write = it.operation is :append(_, _) | :write(_, _) | :resize(_, _)
    is_write and it.cause is not none and saved.has(it.id)
  })
}
```

It compares numbers, since a report has the paths that files had at the time. It errs on the safe side, by also counting other files' writes that yours depends on. A checkpoint saves every write and a step saves the oldest, so make neither while you may still want to abort.

### If a discard is refused
Don't just remove a file and sync its folder. If that file took your blocks, the sync saves the very writes that you're trying to drop. Use this, which gives up other files' unsaved writes and then their saved bytes, and only makes a sync that's safe:

```stet
// The spares are other files, whose bytes you can afford to lose.
fn discard_making_room(edit volume: Volume, path: Str, spares: [Text]) -> Size {
  for spare in spares {
    if try_discard(edit volume, path) is some(count) { return count }
    _ = try_discard(edit volume, spare)
  }

  for spare in spares {
    if try_discard(edit volume, path) is some(count) { return count }
    volume.resize(spare, 0)
    if might_save(volume, spare, path) {
      _ = try_discard(edit volume, spare)  // This takes the cut back.
    } else {
      volume.sync(spare)
    }
  }

  volume.discard(path)
}

fn try_discard(edit volume: Volume, path: Str) -> Size? {
  volume.discard(path) catch :volume_full { none }
}
```

If it can't make room safely, it fails with `:volume_full`. Your writes are then still pending, and what your file last saved is still on the disk. You can try again with more spares, or after syncing a folder with pending removals, if `might_save` is false for that folder.

## Whose space is reused
Unused space goes first. After that, blocks and room for names come from the pending operation with the fewest pages behind it, and then from the oldest. If only costly space is left, it's used.

The pages behind an operation are those that would be written to save it, in its own file and in any other that it depends on, directly or indirectly. Pages that have been saved or written ahead don't count. Nor do those that have been cut off or removed by then, unless an earlier round would have to write them. Removing a file that has nothing pending always counts 0.

The count is an estimate. It's never less than the whole pages that any one file would write in one round, but it can be wrong in these ways:
- **Overwrites.** A page counts each time that it's written, up to the size of its file, though one write may do. If a file is written in several rounds, some of those can be missed.
- **Cuts.** The pages that a cut keeps can count though they're on the disk, if the file had others pending. Those that were written ahead don't.
- **Records.** The log's own blocks don't count, however many operations and rounds there are. A file's last, partial page only counts if the file had no other page pending.
- **More than 8 files.** Only the largest are kept apart. Of the rest that are saved in one round, all but one can be missed. They can also count more than once, or after they've been removed.
- **Very many dependents.** If syncs or steps keep lowering the counts of thousands of operations, small drops aren't passed on, so some pages that have been written still count. An operation that directly needs more than 64 others can lag in the same way, and so can those that depend on it.

## Known limits
- What's pending has no limit of its own. It stays in memory until a sync, a step or a checkpoint saves it or it's discarded, even for a file that's been removed. Ten thousand temporary files of 64 KiB took 655 MB on a volume of 16 MiB, or 13 MB with steps that kept the backlog to 4 MiB.
- The choice of space counts pages and not rounds, and a tie goes to the oldest. Make, write and remove 1,000 temporary files through one spare block, and then remove a saved file. A one-byte append takes the last temporary file's block, and its sync takes 1,061 writes where 2 would do. The remedy is to take steps, so that such a line of operations never builds up.
- A sync's comparison with a checkpoint is exact. A quick lower bound usually settles it. Otherwise the sync counts the rounds that reused blocks would force on a checkpoint. The first count goes through all that's pending, and so does the next after a discard of writes that had lent blocks. Later ones only go through the files that have changed.
- That count can miss a few of the tails that a compaction among those rounds would write. A sync whose cost falls within that margin plans the whole checkpoint each time: about 120 ms, beside a million pending operations.
- An append that fills up a file's last block keeps that whole page in memory. So a file that's cut to just short of a page's end, overwritten there and filled again takes 4 KiB each time.
- A discard that has to move another file's write goes through every operation since that write. That took 60 ms for a million.

## Speed
From bench/main.stet, on one core, with a write of 1 GiB pending throughout. The times include the simulated disk.

| Workload | Time for each | Blocks written for each |
|-|-:|-:|
| Append 100 bytes and sync, a million times | 0.2 µs | 1.03 |
| Overwrite a page and sync, 200,000 times | 1.1 µs | 2.01 |
| Create a small file and sync, 200,000 times | 1.1 µs | 2.09 |

bench/databases.stet has several databases share a volume of 4 GiB with 200,000 small files and two large writes. It takes 1.0 s and 2.5 GB, of which 2.3 GB is the files' own bytes. bench/unusual.stet times tiny volumes, and loads that miss the shortcuts.

bench/reuse.stet reuses space beside a million pending operations. The first choice counts them all, in about 0.15 s. After that a write and its sync average 1 to 100 µs, though one that lowers most of the counts makes the next choice about as slow as the first.

bench/steps.stet takes steps of 64 until nothing is pending. Partway through a write of 1 GiB, or beside a million pending overwrites, they average 0.4 ms or less. One that saves tens of thousands of small operations takes 20 to 40 ms. The slowest of all took 0.2 s: as a sync does, a step sometimes compacts a large table, or gives back the memory of half the backlog.

These three were timed on a machine that's about three times slower:
- bench/canceled.stet takes steps of 64 past an upload of 4 GiB. They take 0.1 s in all if it's kept, 0.3 s if it has been removed, cut or replaced, and up to 1.1 s if it also came in many pieces.
- bench/spool.stet syncs a busy folder 500 times beside 300,000 temporary files, in 1 to 2.5 s. The first count takes up to 1 s of that.
- bench/counter.stet writes a counter a million times and syncs it. That peaks at about 405 MB in a file's last, partial page, and 430 MB in a whole one.

bench/discard.stet discards beside a million pending operations. Appending 16 pages and discarding them takes 5 µs, or 50 µs if they reuse blocks. Dropping a million appends at once takes 0.15 s.

## What's proved
The proofs cover which operations are saved and in what order, and some parts of writing them. **That a file has the right bytes, when it's read or after a crash, is only tested.** So is finding the file or folder that a path names.

These hold for calls that return. The code isn't proved to finish, or to accept a call that it should. Each line says where its proof stops.

**What a sync saves**
- When it's made, an operation depends on every pending one that changed something it relies on, as the table in "What a sync pulls in" says. It depends directly on no other, except to reuse space. The same goes for a sync. The exact rules are in core/proofs/things.stet.
- Each block that a write is given was counted as unused, or comes with a dependency on the operation that freed it. No such dependency is made, for blocks or for room for names, while enough is unused. Counting what's unused, choosing whose space to reuse, and recording that dependency on the new operation, are only tested.
- A sync reports exactly the pending operations that it depends on, directly or indirectly, or all of them if it's a checkpoint. It plans to save each just once. Afterward those are no longer pending, and all the others still are. So nothing is left pending that wrote the file, named it, or made or moved a folder above it.
- Each reason that's found for pulling an operation in is a recorded dependency. That the report shows the right reasons and round numbers is only tested.
- No operation is saved in an earlier round than one that it depends on. If it's recorded as reusing that one's blocks, it goes in a later round, and its pages aren't written until that one is saved. An operation only goes before the last round if another needs it to.
- A sync is only a checkpoint if it counts fewer writes for that. That the counts are true is only tested.
- A sync's plan keeps at most one new table in memory, however often its rounds fill the log.

**What a step saves**
- A step reports operations in order, round after round, and leaves none pending that's older than one of them. Afterward those are no longer pending, and all the others still are.
- If something is pending, a step that succeeds reports a saved operation or a page written ahead. One that fails changes nothing, unless the power has failed. That it accepts `least_budget()` or more, and saves as many as fit, are only tested.
- An operation's pages are only written ahead once all that it's recorded as needing has been saved, including whatever freed their blocks.

**What a discard drops**
- It drops exactly the file's pending appends, writes and resizes, and returns how many. All the other operations are still pending, and the next number to be given out stays the same.
- It leaves the disk as it was, and a refused one changes nothing.
- Later syncs and steps keep to the dependencies that it leaves. That those are the right ones is only tested. So are restoring the file, giving its blocks back, and moving other files' writes out of them.

**How it's written**
- A commit goes in the log only after the pages gathered for it have been flushed. A new table goes in the slot that isn't in use, and the header is only written once that table and those pages have been flushed. Gathering all the right pages, and putting each in its block, are only tested.
- A commit goes after the log's known end, so it overwrites no earlier one. That a mount finds the true end is only tested.
- After every call, a mount included, the disk has no unflushed writes unless it has lost power.
- What's read from a record's bytes is the record that was written, and merging two writes at a file's end doesn't change what they do. Gathering a round's records, leaving out the tails that it replaces, and framing them in the log, are only tested.
- Each page that's made for a write has the bytes written, and around them what the file had. That's given that no two of those pages share a block, which is only tested. A small append that stays within the file's last page makes no page, so it's only tested too.
- If only the changes to a whole page are kept, applying them to its earlier version gives the page back. Finding that version is only tested, and so is keeping the versions of a last, partial page.
- A compaction's table has one entry for each file and folder that the last table and the records leave, with the folder, name, size and blocks that they leave it, and no other. Any bytes at a file's end that were only in the log are listed to be written to their block. That's given that no id is used for two nodes, which is only tested. So are giving it the right records, its checksum, and putting folders before what's in them. That a checkpoint's table has the whole tree is only tested.

**Other rules**
- If a list of commits replays successfully, replaying it again succeeds and changes nothing. Commits are numbered, and one that's already included is passed over. Reading them from the disk, and what the first replay does, are only tested.
- A refused `make_folder`, `create`, `rename` or `remove` changes nothing. Nor does a refused `append`, `write` or `resize`, unless it fails with `:damaged`. That those never do is only tested.

## What's checked at run time
A bug that broke one of these would panic.
- Indexes and sums that aren't proved safe.
- A commit fits in the log, a table fits in its slot, and each file in a table has a block for each page.
- A step's plan counts no more writes than its budget. That's checked before it writes any.
- A pending operation is where its folder's list of them is thought to have it.

## What's only tested
- A synced file has its synced bytes at its synced path after a crash. The proofs above cover parts of that, but none follows the bytes through the disk and a mount. NOTES.md says what happens if it's changed again.
- Wherever the power fails, each file that's found has exactly the size and bytes that one of its calls left, is in a place where it was put, and is no older than its last finished sync. The calls make, move and remove folders too.
- Random calls agree with a plain model, in what they read, what each sync pulls in and what a mount then finds. The model counts space for itself, so it says exactly which calls are refused and why, and which reuse space.
- Random calls get the same answers, reports and counts as from the plain version in tests/plain/, which is the package without its tuning. The two leave the same bytes in the log and the data blocks once a sync has finished, and mount each other's disks.
- With the power cut at every write and flush of random syncs, steps and checkpoints, the volume mounts, holds only whole rounds, and goes on working.
- A torn commit isn't taken for a whole one, even if its files hold rows with checksums of their own.
- A sync of writes to single pages stays quick when another file's pending overwrites have taken every unused block. The known limits have a case that doesn't.
- Small writes take about the same memory, and about as many writes to sync, wherever the file ends. Syncs and steps stay quick beside pending writes to files that have been removed, cut or replaced. The known limits have the exceptions.
- A sync saves no one else's bytes for space that the removal of a saved file could give it. The choice of space agrees with the model's, no count hides a large write, and choosing stays quick beside a million pending operations.
- A step writes just what its report says, and saves the same run as the plain version, which plans every one. `least_budget()` and `pending_bytes()` are exact, and steps of the least budget end with nothing pending, on full volumes too. Steps stay quick in the loads above.
- After a discard, the file reads as it was last saved, every other file reads as before, and no crash shows a dropped write. Discards are among the random calls above, including runs where a few files keep taking each other's blocks. They give their memory back, and stay quick in the loads above.
- The remedy for a refused discard, as it's written above, drops all of the file's writes or saves none of them.
- The counts of writes above, that no sync writes more than a checkpoint would, and that none fails for lack of space.
