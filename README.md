# justsync

justsync is a file system on a simulated disk, as a Stet package. It lets a program, such as a database, make one small file survive a crash without waiting for someone else's large write.

Each change that you make, such as a create or an append, is an *operation*. It's *pending*, and only in memory, until you save it. A *sync* of a file saves the pending operations that the file depends on, such as making its folder, and says why it needed each. The rest stay in memory, unless saving everything takes fewer writes.

## Sync a file and recover it
Add the package with `stet add DIR local/justsync`, where DIR is this folder. This program syncs a small file while a large one is pending, and then mounts the disk that a crash would leave:

```stet
import local/justsync { Volume }

fn main() {
  var volume = Volume.format(4096)  // 4,096 blocks of 4 KiB
  volume.create("/upload")
  volume.resize("/upload", 12_000_000)  // Someone else's large write.

  volume.make_folder("/db")
  volume.create("/db/wal")
  volume.append("/db/wal", "set a=1;")
  report = volume.sync("/db/wal")
  Console.print("{report}")

  restarted = Volume.mount(volume.after_crash())
  Console.print("/db/wal holds {restarted.read("/db/wal").utf8_lossy()}")
  Console.print("/ has only {restarted.list("/").join(", ")}")
}
```

It prints:

```text
short commit: 3 operations in 1 write, 2 left in memory
  #3 make folder /db (for the sync: made or moved a folder above it)
  #4 create /db/wal (for the sync: gave it its name)
  #5 append 8 bytes to /db/wal (for the sync: made or changed the file)
/db/wal holds set a=1;
/ has only db
```

The sync made a *short commit*, which adds a record of each operation to a *log* on the disk, and the mount replayed that log. The upload's two operations were left in memory, so the crash lost them. For a longer tour, run `stet build demo/main.stet -o tmp/demo && tmp/demo`.

## What's proved and what's tested
- It's proved that a short commit chooses exactly the pending operations that its file depends on, directly or indirectly, and never puts one before another that it depends on. The dependencies that come from reusing freed space, or from dropping writes, are only tested.
- It's proved that replaying the log's commits twice gives the same volume as replaying them once.
- **That a file has the right bytes, when it's read or after a crash, is only tested.** The tests compare random calls with a simple model, and cut the power at every write of their syncs.
- Finding the file that a path names, the counts of writes and the speed are only tested too.

[The last section](#the-proofs-and-tests-in-full) says just where each proof stops.

## How you can lose bytes
- **Nothing is saved unless you ask.** A crash loses every pending operation. Syncing a folder saves the names in it, and not its files' bytes.
- **Sync a file before you move it into place.** A rename to a name that's free doesn't save the file's bytes. If you move /config to /config.bak and an unsynced /new to /config, and then sync the folder, a crash leaves /config empty.
- **Another sync can save the writes that you meant to abort.** `discard` drops a file's pending writes, but once they're saved its old bytes are gone. [You can tell beforehand.](#another-sync-can-save-your-transaction-first)
- **If a discard is refused, don't just remove a file and sync its folder.** That can save the very writes that you're trying to drop. [Use this remedy.](#if-a-discard-is-refused)
- **Some damage to the disk goes unnoticed,** as the [known limits](#known-limits) say.

## Calls
These are the methods of `Volume`, and justsync.stet describes each. They fail with a `Problem`, such as `:missing` or `:volume_full`.

| To | Call |
|-|-|
| Start | `format(block_count, log_blocks, name_blocks)`, where the last two are optional, or `mount(disk)` |
| Change things, in memory | `make_folder`, `create`, `append`, `write`, `resize`, `rename`, `remove` |
| Drop a file's unsaved writes | `discard(path)` |
| Read | `read`, `file_size`, `kind`, `list` |
| Save | `sync(path)` for a file or a folder, or `checkpoint()` for everything. Both return a `Report` |
| Save a little at a time | `write_back(budget)`, which returns one too, and `least_budget()` |
| See what a sync would do | `explain(path)` |
| Measure | `traffic()`, `pending_count()`, `pending_bytes()`, `free_blocks()` |
| Simulate a failure | `cut_power_after(steps)`, which counts writes and flushes, and `after_crash(crash)`, which loses, keeps or tears unflushed writes |

## What a sync pulls in
| This | Depends on the pending operations that |
|-|-|
| A sync of a file | wrote it, named it, or made or moved a folder above it |
| A sync of a folder | changed the names in it, named it, or made or moved a folder above it |
| A write or a resize | made or wrote the same file |
| A create or a rename | vacated the new name, or made or moved a folder above it |
| A rename | gave it its old name. It needs the file's bytes only if it replaces another file |
| A removal, or a rename that replaces something | wrote, named or emptied what goes away |
| Any of them, once unused space runs out | freed the blocks, or the room for names, that it reuses |

A name is *vacated* when its file or folder is moved away or removed. *Room for names* is the part of the disk that all names share. Space is *unused* if it's free on the disk, and not just freed by a pending operation.

## How a sync is saved
A file's bytes are split into *pages* of 4 KiB, and each goes in a block of the disk. The disk also has a *table* of the files and folders, and the log has what has been saved since that table was written. A sync writes the pages of its operations, and then ends in one of three ways:
- **A short commit** appends the operations' records to the log. What's written to a file's last, partial page is its *tail*, and goes in the record. So a small append takes one write and one flush, or two of each if it fills a block. A record leaves out a tail whose page is replaced or removed later in the same commit.
- **A compaction** takes its place when the log is full. It writes a new table of what's saved, puts each saved tail in its block and empties the log. It still leaves unrelated operations in memory.
- **A full checkpoint** saves every pending operation in a new table. A sync only makes one if that writes fewer blocks.

A sync happens whole or not at all, unless it reuses blocks that a pending operation freed. Then it goes in several *rounds*, each whole or not at all, so that a block is free on the disk before it's written again.

## Saving the backlog in steps
The *backlog* is all that's pending. `write_back(budget)` takes a *step*, which saves some of it by writing at most that many blocks of any kind. Call this between transactions to keep the backlog under a limit:

```stet
fn limit_backlog(edit volume: Volume) {
  while volume.pending_bytes() > 4 << 20 or volume.pending_count() > 10_000 {
    volume.write_back(max(64, volume.least_budget()))
  }
}
```

- **A step saves the oldest operations,** skipping none, by a short commit or a compaction, and never by a checkpoint. If they reuse blocks it goes in rounds, which keep their order too.
- **It looks ahead,** since a longer run of operations can cost less by removing or replacing pages. It takes the longest run that it finds to fit, and stops looking 1,024 operations past that. To stay quick it saves up to 1,024 operations for each block of its budget. It only goes past that to lower the run's writes plus the pages of the operation that comes next.
- **It writes pages ahead** with what's left of its budget. These are the whole pages of the oldest operation that's still pending, lowest first, even those that a later one replaces. They leave memory and aren't written again unless they change. A crash shows none of them until the operation is saved. The report's `pages_ahead` counts them, and its `writes` includes them.
- **It fails with `:budget_too_small`** if something is pending and it can do neither. `least_budget()` is the smallest budget that would do. That's usually 1, but when the log is full it can be a whole compaction, which writes the table of all that's saved.

## Discarding unsaved writes
`discard(path)` drops all of a file's pending appends, writes and resizes, and returns how many there were. Use it to abort a transaction, or before you remove a canceled upload. It writes nothing.

- **The file goes back to what was last saved,** or is empty if nothing was. That may have been by a step, a checkpoint or another file's sync, so it can be newer than your own last sync. Pages that were only written ahead don't count.
- **Its create and renames stay pending,** so it keeps its path. A file that it replaced doesn't come back.
- **It isn't an operation.** Those that it drops leave memory, `pending_count()` and `pending_bytes()`, and their numbers aren't given out again. `free_blocks()` counts the file at its restored size.
- **It can fail as `resize` does.** Once unused space has run out, other files' pending writes may take blocks that this one cut off or overwrote. A discard moves those writes to unused blocks, counting any that it frees itself, and fails with `:volume_full` if there are too few. Blocks that a pending operation freed aren't unused until it's saved.

### Another sync can save your transaction first
**Even an unrelated sync on a roomy volume can save the writes that you meant to abort,** since any sync becomes a checkpoint when that's cheaper. A discard then returns 0, and the old bytes are gone. To tell beforehand, ask this just before the sync, with no other change in between:

```stet
// Whether a sync of `synced`, made now, might save a pending write to the file at `path`.
fn might_save(volume: Volume, synced: Str, path: Str) -> Bool {
  saved = Set.of(volume.explain(synced).pulled.map(it => it.id))
  volume.explain(path).pulled.any(it => {
    is_write = it.operation is :append(_, _) | :write(_, _) | :resize(_, _)
    is_write and it.cause is not none and saved.has(it.id)
  })
}
```

It compares numbers, since a report has the paths that files had at the time. It errs on the safe side, by also counting other files' writes that yours depends on. A checkpoint saves every write and a step saves the oldest, so make neither while you may still want to abort.

### If a discard is refused
Don't just remove a file and sync its folder. If that file took your blocks, the sync saves the very writes that you're trying to drop. Use this, which gives up other files' unsaved writes and then their saved bytes, and only makes a sync that's safe:

```stet
// The spares are other files, whose bytes you can afford to lose.
fn discard_making_room(edit volume: Volume, path: Str, spares: [Text]) -> Size {
  for spare in spares {
    if try_discard(edit volume, path) is some(count) { return count }
    _ = try_discard(edit volume, spare)
  }

  for spare in spares {
    if try_discard(edit volume, path) is some(count) { return count }
    volume.resize(spare, 0)
    if might_save(volume, spare, path) {
      _ = try_discard(edit volume, spare)  // This takes the cut back.
    } else {
      volume.sync(spare)
    }
  }

  volume.discard(path)
}

fn try_discard(edit volume: Volume, path: Str) -> Size? {
  volume.discard(path) catch :volume_full { none }
}
```

If it can't make room safely, it fails with `:volume_full`. Your writes are then still pending, and what your file last saved is still on the disk. You can try again with more spares, or after syncing a folder with pending removals, if `might_save` is false for that folder.

## Whose space is reused
Unused space goes first. After that, blocks and room for names come from the pending operation with the fewest pages behind it, and then from the oldest. If only costly space is left, it's used.

The pages behind an operation are those that would be written to save it, in its own file and in any other that it depends on, directly or indirectly. Pages that have been saved or written ahead don't count. Nor do those that have been cut off or removed by then, unless an earlier round would have to write them. Removing a file that has nothing pending always counts 0.

The count is an estimate. It's never less than the whole pages that any one file would write in one round. core/tallies.stet lists the ways in which it can be too high or too low.

## Known limits
- **Damage to a data block or to the last commit can go unnoticed.** Data blocks have no checksums, so a read returns the damaged bytes. A damaged last commit looks like one that a crash tore, so a mount drops it, along with what it had synced.
- What's pending has no limit of its own. It stays in memory until it's saved or discarded, even for a file that's been removed. Ten thousand temporary files of 64 KiB took 655 MB on a volume of 16 MiB, or 13 MB with steps that kept the backlog to 4 MiB.
- A volume that once had many files stays slow at checkpoints until it's mounted again. After a million files had been made and removed, 200 small checkpoints took 12 seconds, against 0.3 after a remount.
- The choice of space counts pages and not rounds, and a tie goes to the oldest. For example, make, write and remove 1,000 temporary files through one spare block, and then remove a saved file. A one-byte append takes the last temporary file's block, and its sync takes 1,061 writes where 2 would do. The remedy is to take steps, so that such a line of operations never builds up.
- A sync that's compared with a checkpoint may have to count that checkpoint's rounds, if blocks have been reused. The first count goes through all that's pending, and so does the next after a discard of writes whose freed blocks were reused. Later ones only go through the files that have changed.
- That count can miss a few of the tails that a compaction among those rounds would write. The comparison is still exact, but a sync whose cost falls within that margin plans the whole checkpoint each time. That takes about 130 ms beside a million pending operations.
- An append that fills up a file's last block keeps that whole page in memory. So a file that's cut to just short of a page's end, overwritten there and filled again takes 4 KiB each time.
- A discard that has to move another file's write goes through every operation since that write. That took 60 ms for a million.

## Speed
These times are all from one core of one machine, where they can vary by half from run to run. They include the simulated disk. The first three are from bench/main.stet, with a write of 1 GiB pending throughout.

| Workload | Time for each | Blocks written for each |
|-|-:|-:|
| Append 100 bytes and sync | 0.4 µs | 1.03 |
| Overwrite a page and sync | 1.5 µs | 2.01 |
| Create a small file and sync | 1.5 µs | 2.09 |

The other programs in bench/ time harder loads:
- **databases** shares 4 GiB among several databases, 200,000 small files and two large writes. It takes 2 s and 2.6 GB, of which 2.3 GB is the files' own bytes.
- **counter** writes a counter a million times and syncs it. That peaks at 405 MB in a file's last, partial page, and 430 MB in a whole one.
- **spool** syncs a busy folder 500 times beside 300,000 temporary files, in 0.7 to 2.5 s.
- **reuse** reuses space beside a million pending operations. The first choice takes up to 0.2 s, and so can one after a sync that lowers most of the counts. Otherwise a write and its sync average 1 to 120 µs.
- **steps** takes steps of 64. They average 0.3 ms or less through large writes and overwrites, and 20 ms if each saves tens of thousands of operations. The slowest took 0.1 s.
- **canceled** takes steps of 64 past an upload of 4 GiB. They take 0.1 s in all if it's kept, 0.2 s if it's removed, cut or replaced, and up to 1 s if it also came in many pieces.
- **discard** appends 16 pages and discards them beside a million pending operations, in 5 µs, or 35 µs if they reuse blocks.
- **unusual** runs tiny volumes, and loads that miss the shortcuts, in 2 s.

## Where to start reading the code
1. justsync.stet has every call, and the claims about it. Follow `Volume.sync` from there.
2. core/live.stet is the volume in memory, and its parts in core/live/ make, discard and retire operations. core/dependencies.stet says what each one depends on.
3. core/choice.stet chooses between a short commit and a checkpoint, and core/write_back.stet chooses a step. core/plan.stet lays out the rounds, and core/cost.stet says what each costs.
4. core/store.stet writes them to the disk, and mounts it. core/layout.stet says where things are there.

Nothing in core/proofs/ runs, since it only has the terms and lemmas for the claims. A module's tests are beside it, and those of the whole package are in justsync.tests and tests/. They compare it with a simple model in tests/model.tests, and with the *plain version* in tests/plain/, which is the package without its tuning. Keep those apart from the code, so that one slip can't change both. The scripts in test/ run the largest loads. NOTES.md has the rules that a change has to keep, and .ci/run checks everything.

## The proofs and tests in full
The proofs cover which operations are saved and in what order, and some parts of writing them. They hold for calls that return. The code isn't proved to finish, or to accept a call that it should.

### Proved: what a sync saves
- When it's made, an operation depends on every pending one that changed something it relies on, as the table in "What a sync pulls in" says. It depends directly on no other, except to reuse space. The same goes for a sync. The exact rules are in core/proofs/things.stet.
- Each block that a write is given was counted as unused, or comes with a dependency on the operation that freed it. No such dependency is made, for blocks or for room for names, while enough is unused. Counting what's unused, choosing whose space to reuse, and recording that dependency on the new operation, are only tested.
- A sync reports exactly the pending operations that it depends on, directly or indirectly, or all of them if it's a checkpoint. It plans to save each just once. Afterward those are no longer pending, and all the others still are. So nothing is left pending that wrote the file, named it, or made or moved a folder above it.
- Each reason that's found for pulling an operation in is a recorded dependency. That the report shows the right reasons and round numbers is only tested.
- No operation is saved in an earlier round than one that it depends on. If it's recorded as reusing that one's blocks, it goes in a later round, and its pages aren't written until that one is saved. An operation only goes before the last round if another needs it to.
- A sync is only a checkpoint if it counts fewer writes for that. That the counts are true is only tested.
- A sync's plan keeps at most one new table in memory, however often its rounds fill the log.

### Proved: what a step saves
- A step reports operations in order, round after round, and leaves none pending that's older than one of them. Afterward those are no longer pending, and all the others still are.
- If something is pending, a step that succeeds reports a saved operation or a page written ahead. One that fails changes nothing, unless the power has failed. That it accepts `least_budget()` or more, and saves as many as fit, are only tested.
- An operation's pages are only written ahead once all that it's recorded as needing has been saved, including whatever freed their blocks.

### Proved: what a discard drops
- It drops exactly the file's pending appends, writes and resizes, and returns how many. All the other operations are still pending, and the next number to be given out stays the same.
- It leaves the disk as it was, and a refused one changes nothing.
- Later syncs and steps keep to the dependencies that it leaves. That those are the right ones is only tested. So are restoring the file, giving its blocks back, and moving other files' writes out of them.

### Proved: how it's written
- A commit goes in the log only after the pages gathered for it have been flushed. A new table goes in the slot that isn't in use, and the header is only written once that table and those pages have been flushed. Gathering all the right pages, and putting each in its block, are only tested.
- A commit goes after the log's known end, so it overwrites no earlier one. That a mount finds the true end is only tested.
- After every call, a mount included, the disk has no unflushed writes unless it has lost power.
- What's read from a record's bytes is the record that was written, and merging two writes at a file's end doesn't change what they do. Gathering a round's records, leaving out the tails that it replaces, and framing them in the log, are only tested.
- Each page that's made for a write has the bytes written, and around them what the file had. That's given that no two of those pages share a block, which is only tested. A small append that stays within the file's last page makes no page, so it's only tested too.
- If only the changes to a whole page are kept, applying them to its earlier version gives the page back. Finding that version is only tested, and so is keeping the versions of a last, partial page.
- A compaction's table has one entry for each file and folder that the last table and the records leave, with the folder, name, size and blocks that they leave it, and no other. Any bytes at a file's end that were only in the log are listed to be written to their block. That's given that no id is used for two nodes, which is only tested. So are giving it the right records, its checksum, and putting folders before what's in them. That a checkpoint's table has the whole tree is only tested.

### Proved: other rules
- If a list of commits replays successfully, replaying it again succeeds and changes nothing. Commits are numbered, and one that's already included is passed over. Reading them from the disk, and what the first replay does, are only tested.
- A refused `make_folder`, `create`, `rename` or `remove` changes nothing. Nor does a refused `append`, `write` or `resize`, unless it fails with `:damaged`. That those never do is only tested.

### Checked at run time
A bug that broke one of these would panic.
- Indexes and sums that aren't proved safe.
- A commit fits in the log, a table fits in its slot, and each file in a table has a block for each page.
- A step's plan counts no more writes than its budget. That's checked before it writes any.
- A pending operation is where its folder's list of them is thought to have it.

### Only tested
- **Crashes.** With the power cut at every write and flush of random syncs, steps and checkpoints, the volume mounts, holds only whole rounds, and goes on working. Each file is as one of its calls left it, in a place where it was put, and no older than its last finished sync. A torn commit isn't taken for a whole one, even if its files hold rows with checksums of their own.
- **Answers.** Random calls agree with the model in what they read, refuse, reuse and pull in, and in what a mount finds. They also get the plain version's reports and counts of writes. The two leave the same bytes in the log and the data blocks, and mount each other's disks.
- **Costs.** A small append takes the writes given above. No sync writes more than a checkpoint would, or fails for lack of space. None saves someone else's bytes for space that the removal of a saved file could give it, and no count of pages hides a large write.
- **Steps.** A step writes just what its report says. `least_budget()` and `pending_bytes()` are exact, and steps of the least budget end with nothing pending, on full volumes too.
- **Discards.** The file reads as it was last saved, every other file reads as before, the memory is given back, and no crash shows a dropped write. The remedy for a refused discard, as it's written above, drops all of the file's writes or saves none of them.
- **Time and memory.** Small writes take about the same memory, and about as many writes to sync, wherever the file ends. Syncs, steps and discards stay quick in the loads under Speed. So does a sync of writes to single pages, when another file's pending overwrites have taken every unused block. The known limits have the exceptions.
