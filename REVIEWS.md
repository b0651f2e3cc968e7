# Reviews

## 2027-01-08, at 21d96b3
### What I tried
- 48 million random calls against a model of my own, on volumes of 2 to 120 data blocks with logs of 1 to 60. They mixed every change with discards, syncs, steps and checkpoints. Each save was also run with the power cut and its writes torn, and some runs went on from that disk. No read, count or mount was wrong, and nothing panicked.
- Odd paths and names, the largest offsets and budgets, the smallest and largest volumes, and damaged blocks.
- A dozen loads of up to two million operations, changing one thing at a time to compare their speed.
- The gaps that README.md and NOTES.md name about lost bytes and long waits. Of the estimates in choosing space, I only tried the tie.

### Bugs
**1. Following the advice for a refused discard can destroy the bytes that it was to bring back.** On `format(4096)`:
1. Give /db 2,000 pages and /old 1,000, and checkpoint.
2. Resize /db to 0. Create /upload, and append 1,000 pages to it.
3. `discard("/db")` fails with `:volume_full`, as documented.
4. README.md says "to make room, remove a file and sync its folder". Remove /upload, and `sync("/")`.
5. Discard /db again.

It should return 1 and leave /db with its 2,000 pages, or else the advice should warn against this. That's what the room was made for, and NOTES.md says that syncing pending removals "lets it through".

It returns 0 with no failure, and /db is empty for good, after a crash too. The sync saved the resize, which only the sync's report shows. Removing /old as well ends the same way. Removing just /old, or discarding /upload, does bring /db back, but the refusal doesn't say which files are safe to remove.

**2. After a large discard or sync, steps take minutes where they'd take a second.** On `format(1_000_000)`:
1. Create /upload, /tmp and /log, and resize /upload to 1 GiB.
2. Append one byte to /tmp 900,000 times, and then to /log a million times.
3. Remove /upload, and discard /tmp.
4. Call `write_back(max(budget, least_budget()))` until nothing is pending.

The steps should be no slower than without the discard, since they have less to save. README.md gives 0.4 ms or less for a step of 64 partway through a write of 1 GiB.

| Budget | Steps | Without the discard | With it |
|-:|-:|-:|-:|
| 64 | 4,100 | 0.7 s | 23 s |
| 8 | 33,000 | 1.3 s | 167 s |

With a budget of 64 it's as slow if /tmp is synced and not discarded, or if /upload is filled by one write and not removed. With a million appends to /tmp, it's quick again.

### For the owner to decide
These are all documented, but could hurt a user.
- **An unrelated sync can commit a transaction that I meant to abort, even with plenty of space.** On `format(4096)`, checkpoint /db with 2,000 pages, and an empty /wal. Resize /db to 0, and then append a byte to /wal and sync it, 65 times. The last sync is a checkpoint, so `discard("/db")` returns 0 and the pages are gone. README.md offers discard for aborting a transaction, but nothing keeps one from being saved.
- **Discards that move another file's writes miss the ticket's "stays quick beside a million others".** On `format(65536)`, checkpoint 5,000 files of one page, with just 5,000 blocks free. Overwrite a byte in each, and make a million appends of 20 bytes to another file. Discarding the 5,000 took 120 s. With 10,000 blocks free it took 3 ms.
- **A discard can be refused on a volume that's empty.** In bug 1, remove both /upload and /old before the sync. The discard fails with `:volume_full`, while `free_blocks()` is 3,895 of 3,895. This is the open question in NOTES.md.
- **A discard takes away the safety of renaming over a file.** Sync /config with "old". Write /new and rename it to /config. Discard /config, append "newer" and sync the folder. A crash finds /config empty.
- **So does keeping a backup.** Move a synced /config to /config.bak and an unsynced /new to /config, and sync the folder. A crash finds /config empty.
- **Some damage is silent.** With one bit flipped in the last commit, a mount drops a synced append. With one flipped in a data block, `read` returns the wrong byte.
- **A one-byte sync can take 1,061 writes where 2 would do,** just as the known limits describe.

## 2027-01-08, at df1f96b
A second review of the same code, which looked where the first didn't. The first one's bugs are still open.

### What I tried
- Larger random runs against a model of my own: 700 runs with 300,000 saves, on up to 3,000 data blocks with logs of up to 16,300. They had thousands of files and pending operations, names of 6 KB and writes of 1 MB, with discards, torn power cuts and remounts. No read, count or mount was wrong, no sync wrote more than a checkpoint would, and nothing panicked.
- The ticket's promise to programs that never discard, against 4be507e. 250 such runs got the same reports and refusals from both, and four benchmarks got the same writes in about the same time.
- 16 kinds of transaction, each timed beside 15 kinds of backlog, on three sizes of volume.
- Files that don't end at a page's end, and README.md's first example from a project of its own.

### Bugs
None of these loses data or gives wrong bytes.

**1. Steps past a canceled upload take time that grows with the square of its size.** On `format(4_000_000)`:
1. Create /upload, and resize it to 4 GiB.
2. Create 100 other files, and append 3,000 bytes to each.
3. Remove /upload.
4. Call `write_back(max(budget, least_budget()))` until nothing is pending.

It should be about as quick as without the removal, since it takes the same number of steps and writes. README.md gives 0.4 ms or less for a step of 64 partway through a write of 1 GiB.

| Upload | Budget | Steps | Kept | Removed |
|-|-:|-:|-:|-:|
| 1 GiB | 64 | 4,098 | 0.04 s | 5 s |
| 1 GiB | 8 | 32,779 | 0.06 s | 38 s |
| 4 GiB | 64 | 16,386 | 0.15 s | 80 s |

The first row is as slow if /upload is filled by one append, and then removed, cut to 0 or replaced by a rename. Unlike the first review's bug 2, it needs no discard or sync, and only 203 operations.

**2. A small overwrite in a file's last, partial page keeps all of that page in memory, each time.** On `format(2_000_000)`, give /f 4,000 bytes and sync it. Then write an 8-digit counter at offset 3,900, a million times.

It should take about 290 MB, as it does if /f has 4,096 bytes. NOTES.md says that an operation which "changes little of a page that's still pending" keeps only what changed.

It took 4,050 MB, while `pending_bytes()` was 8 MB. With a file of 1,003,000 bytes, and the counter 100 from its end, it took 3,640 MB.

**3. A volume that once had many files stays slow after they've gone.** On `format(1_000_000)`:
1. Create a million empty files, and remove them all.
2. Create /db, resize it to 8 pages, and checkpoint. It's now the only file, and nothing is pending.
3. 2,000 times, write 8 bytes at each of the offsets 0, 32, 64 and so on to 31,968, and sync /db.

It should take 2.4 s, as it does if the same disk is mounted again after step 2. Either way, each sync is a checkpoint of 10 writes.

It took 198 s, or 0.1 s for each sync.

**4. Syncing a busy folder takes a third of a second each time, beside someone else's temporary files.** On `format(65536)`:
1. Make /tmp and /spool, and checkpoint.
2. 300,000 times, create a file in /tmp, append a page to it and remove it.
3. 500 times, create and remove /spool/lock-for-job-number-K for each K below 300, and sync /spool.

It should take under a second. The syncs are short commits of about 3 writes, and with 100 names in place of 300 they take 0.2 s in all.

They took 166 s. README.md's known limits have a wait like this, but only when "one page is rewritten many times", and of up to 120 ms. Here no page is rewritten, and the folder's files have no bytes.

### For the owner to decide
- **A sync can take 960 writes where 7 would do, or save someone else's upload, because a file doesn't end at a page's end.** On `format(65536)`, checkpoint /db with 8,000 bytes, and then resize a new /upload to 3,000 pages. A thousand times, write 8 bytes at offset 7,900 and 8 at offset 0. Syncing /db takes 960 writes. If /upload has 500 pages, it's a checkpoint of 504 that saves the upload too. If /db has 8,192 bytes, it's a short commit of 7 both times. README.md says that the last, partial page travels in its record, but not what that can cost, and SPEC.md asks for compact records.
