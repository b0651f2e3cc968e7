# Notes

## Rules that must always hold
1. After a crash, a file that I synced has the bytes that I synced, at the path where I synced it. A later change to it, or to a folder above it, wins once it's saved, whether by another sync, a step or a checkpoint.
2. A short commit saves exactly the pending operations that my file depends on, directly or indirectly. Everything else stays in memory.
3. Replaying the records twice gives the same volume as replaying them once.
4. Whenever the power fails, the volume mounts again. Each file that's found has exactly the size and bytes that it had after one of my calls, and is no older than its last finished sync.
5. A sync falls back to a full checkpoint only when that's cheaper, which means fewer blocks written by this sync. A tie goes to the short commit. Its report says truly what it saved and what that cost.
6. Syncing a small append takes one write, and one more if it fills a block, whatever else is pending, while the log has room and there are unused blocks.
7. A call that's refused changes nothing, and a sync never fails for lack of space.
8. My small sync doesn't wait for someone else's large write for the sake of space that the removal of a saved file could give it at no such cost.
9. A step never writes more than its budget, and never saves an operation ahead of an older one that's pending, even if the power fails between its rounds.
10. If I change nothing more, steps of `least_budget()` end with nothing pending, however full the volume is. Every larger budget is accepted too, and every smaller one is refused.
11. A crash shows no page that was written ahead until its operation is saved, and nothing writes that page again unless it has changed.
12. After a discard, my file reads exactly as it was last saved, and every other file reads as before.
13. A discard writes nothing, and no dropped operation is ever saved or reported afterward.
14. Following README.md after a refused discard never loses the bytes that the file last saved.
15. Small writes cost about the same memory, and about the same writes to sync, whether or not the file ends at a page's end.
16. Syncs and steps stay quick beside pending writes to files that have since been removed, cut or replaced.

## Other rules
- Nothing is saved in the background. Each pending operation keeps its bytes in memory until it's saved or discarded, or they're written ahead, even if they've since been overwritten. If it changes little of a page that's still pending, whole or partial, it keeps only what changed. An append that fills up a file's last block keeps that whole page.
- A step is never a checkpoint. Its report gives no causes, and counts the pages written ahead among its writes. If it saves no operation, its method is `:nothing`.
- A compaction writes every saved tail to its block, even if an append's first page has been written ahead there. That leaves the page as it is.
- A resize adds nothing to `pending_bytes()`, and nor does the gap before a write. Their pages of zeros are written ahead like any others.
- A file that was never synced can be found empty after a crash, if another sync needed its name but not its bytes.
- Paths begin with `/`. Spare slashes are ignored, `.` and `..` are refused, and names are compared byte for byte.
- Whose space is reused is settled by the call that needs the space, and not by the sync. Space that's freed in between doesn't change it.
- A discard doesn't use space that's only been freed in memory, so it can be refused while `free_blocks()` is large.
- A discard gives each block back to where its file got it. If another file's write has taken it since, that write now depends on the operation that my file got it from, if that's still pending.
- A rename that replaced a file no longer needs the writes that were discarded. Saving it puts the file there as it was last saved, which may be empty.
- On a full volume, a file may reuse its own blocks. An interrupted sync may then leave it as one of its earlier calls did, such as cut to nothing.
- There are no links, open handles or sparse files. A gap in a file is zeros, and takes blocks.
- An overwrite needs a free block for each one that it touches, and so does the first append after a pending cut. Removing or cutting a file needs none.
- Writing no bytes, resizing to the same size and renaming to the same path aren't operations.
- A call only fails with `:volume_full` or `:names_full` if it would succeed with more space.
- A name has no limit of its own, but all names share the room that the volume was formatted with.
- Operations are numbered from 1 again after each mount.
- In a crash, each sector of 512 bytes is written whole or not at all.
- A torn commit is told by a 32-bit XXH32, so about one in four billion would pass for whole. It's no defense against bytes that were chosen to collide.
- The disk's format is version 2. A mount refuses any other as `:damaged`.
- A table's entries are in no fixed order, except that each comes after its folder's.
- A mount refuses a damaged header or table, and a damaged commit that has another after it. A damaged last commit looks like a torn one, and is dropped. Damage that raises the number of any commit in the log past the next one is refused. Data blocks have no checksums.
