# Notes

## Open questions
- **Should a rename into a name that a pending operation vacated save the file's bytes?** Today only a rename that replaces a file does. Move a synced `/config` to `/config.bak`, move an unsynced `/new` to `/config`, and then create another `/new` and sync it. After a crash, `/config` is empty. Saving the bytes would prevent that, but could make such a sync wait for a large write.
- **Should reuse count all that an operation would pull in?** Today it only counts the operation's own file, and a removal counts as free even if that file had reused someone else's blocks. On a full volume, a one-byte append took 3,896 writes that way, though another removal had a block that needed none of them. Counting those would change what syncs pull in.
- **Should what's pending have a limit?** Today it has none, and a file that's made and removed without a sync keeps its bytes. Ten thousand of 64 KiB took 655 MB on a volume of 16 MiB, and the next append that needed a block pulled in 29,274 operations. A limit would have to refuse calls, or checkpoint unasked.
- **May a sync in rounds skip the comparison with a checkpoint when far more is pending than it saves?** Today the comparison is exact. A quick lower bound usually settles it, and otherwise the sync plans a checkpoint of everything that's pending. That can happen on every sync when unused blocks have run out, the table is small, and one page is rewritten many times through two or more spare blocks: 120 ms each, beside a million pending operations. Skipping it would rarely cost a few more writes than a checkpoint.

## Rules that must always hold
1. After a crash, a file that I synced has the bytes that I synced, at the path where I synced it. A later change to it, or to a folder above it, wins once it's saved, whether by another sync or by a checkpoint.
2. A short commit saves exactly the pending operations that my file depends on, directly or indirectly. Everything else stays in memory.
3. Replaying the records twice gives the same volume as replaying them once.
4. Whenever the power fails, the volume mounts again. Each file that's found has exactly the size and bytes that it had after one of my calls, and is no older than its last finished sync.
5. A sync falls back to a full checkpoint only when that's cheaper, which means fewer blocks written by this sync. A tie goes to the short commit. Its report says truly what it saved and what that cost.
6. Syncing a small append takes one write, and one more if it fills a block, whatever else is pending, while the log has room and there are unused blocks.
7. A call that's refused changes nothing, and a sync never fails for lack of space.

## Other rules
- Nothing is saved in the background. Each pending operation keeps its bytes in memory until it's saved, even if they've since been overwritten. If it changes little of a page that's still pending, it keeps only what changed.
- A file that was never synced can be found empty after a crash, if another sync needed its name but not its bytes.
- Paths begin with `/`. Spare slashes are ignored, `.` and `..` are refused, and names are compared byte for byte.
- Once unused space runs out, it's taken first from the pending operation with the fewest pages behind it, and then from the oldest. Those are the whole pages that its file's writes have made since all of them were last saved, and a removal counts none.
- On a full volume, a file may reuse its own blocks. An interrupted sync may then leave it as one of its earlier calls did, such as cut to nothing.
- There are no links, open handles or sparse files. A gap in a file is zeros, and takes blocks.
- An overwrite needs a free block for each one that it touches, and so does the first append after a pending cut. Removing or cutting a file needs none.
- Writing no bytes, resizing to the same size and renaming to the same path aren't operations.
- A call only fails with `:volume_full` or `:names_full` if it would succeed with more space.
- A name has no limit of its own, but all names share the room that the volume was formatted with.
- Operations are numbered from 1 again after each mount.
- In a crash, each sector of 512 bytes is written whole or not at all.
- A torn commit is told by a 32-bit XXH32, so about one in four billion would pass for whole. It's no defense against bytes that were chosen to collide.
- The disk's format is version 2. A mount refuses any other as `:damaged`.
- A table's entries are in no fixed order, except that each comes after its folder's.
- A mount refuses a damaged header or table, and a damaged commit that has another after it. A damaged last commit looks like a torn one, and is dropped. Damage that raises the number of any commit in the log past the next one is refused. Data blocks have no checksums.
