# Reviews

## 2027-01-08, at 21d96b3
### What I tried
- 48 million random calls against a model of my own, on volumes of 2 to 120 data blocks with logs of 1 to 60. They mixed every change with discards, syncs, steps and checkpoints. Each save was also run with the power cut and its writes torn, and some runs went on from that disk. No read, count or mount was wrong, and nothing panicked.
- Odd paths and names, the largest offsets and budgets, the smallest and largest volumes, and damaged blocks.
- A dozen loads of up to two million operations, changing one thing at a time to compare their speed.
- The gaps that README.md and NOTES.md name about lost bytes and long waits. Of the estimates in choosing space, I only tried the tie.

### Bugs
**1. Following the advice for a refused discard can destroy the bytes that it was to bring back.** On `format(4096)`:
1. Give /db 2,000 pages and /old 1,000, and checkpoint.
2. Resize /db to 0. Create /upload, and append 1,000 pages to it.
3. `discard("/db")` fails with `:volume_full`, as documented.
4. README.md says "to make room, remove a file and sync its folder". Remove /upload, and `sync("/")`.
5. Discard /db again.

It should return 1 and leave /db with its 2,000 pages, or else the advice should warn against this. That's what the room was made for, and NOTES.md says that syncing pending removals "lets it through".

It returns 0 with no failure, and /db is empty for good, after a crash too. The sync saved the resize, which only the sync's report shows. Removing /old as well ends the same way. Removing just /old, or discarding /upload, does bring /db back, but the refusal doesn't say which files are safe to remove.

**2. After a large discard or sync, steps take minutes where they'd take a second.** On `format(1_000_000)`:
1. Create /upload, /tmp and /log, and resize /upload to 1 GiB.
2. Append one byte to /tmp 900,000 times, and then to /log a million times.
3. Remove /upload, and discard /tmp.
4. Call `write_back(max(budget, least_budget()))` until nothing is pending.

The steps should be no slower than without the discard, since they have less to save. README.md gives 0.4 ms or less for a step of 64 partway through a write of 1 GiB.

| Budget | Steps | Without the discard | With it |
|-:|-:|-:|-:|
| 64 | 4,100 | 0.7 s | 23 s |
| 8 | 33,000 | 1.3 s | 167 s |

With a budget of 64 it's as slow if /tmp is synced and not discarded, or if /upload is filled by one write and not removed. With a million appends to /tmp, it's quick again.

### For the owner to decide
These are all documented, but could hurt a user.
- **An unrelated sync can commit a transaction that I meant to abort, even with plenty of space.** On `format(4096)`, checkpoint /db with 2,000 pages, and an empty /wal. Resize /db to 0, and then append a byte to /wal and sync it, 65 times. The last sync is a checkpoint, so `discard("/db")` returns 0 and the pages are gone. README.md offers discard for aborting a transaction, but nothing keeps one from being saved.
- **Discards that move another file's writes miss the ticket's "stays quick beside a million others".** On `format(65536)`, checkpoint 5,000 files of one page, with just 5,000 blocks free. Overwrite a byte in each, and make a million appends of 20 bytes to another file. Discarding the 5,000 took 120 s. With 10,000 blocks free it took 3 ms.
- **A discard can be refused on a volume that's empty.** In bug 1, remove both /upload and /old before the sync. The discard fails with `:volume_full`, while `free_blocks()` is 3,895 of 3,895. This is the open question in NOTES.md.
- **A discard takes away the safety of renaming over a file.** Sync /config with "old". Write /new and rename it to /config. Discard /config, append "newer" and sync the folder. A crash finds /config empty.
- **So does keeping a backup.** Move a synced /config to /config.bak and an unsynced /new to /config, and sync the folder. A crash finds /config empty.
- **Some damage is silent.** With one bit flipped in the last commit, a mount drops a synced append. With one flipped in a data block, `read` returns the wrong byte.
- **A one-byte sync can take 1,061 writes where 2 would do,** just as the known limits describe.
