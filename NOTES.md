# Notes

README.md explains the terms that are used here.

## Rules that must always hold
1. Whenever the power fails, the volume mounts again. Each file that's found has exactly the size and bytes that it had after one of my calls. A file that I synced has the bytes that I synced, at the path where I synced it, unless a later change to it or to a folder above it has been saved, whether by another sync, a step or a checkpoint.
2. A short commit saves exactly the pending operations that my file depends on, directly or indirectly. Everything else stays in memory.
3. Replaying the records twice gives the same volume as replaying them once.
4. A sync falls back to a full checkpoint only when that writes fewer blocks, so a tie goes to the short commit. Its report says truly what it saved and what that cost.
5. Syncing a small append takes one write, and one more if it fills a block, whatever else is pending, while the log has room and there are unused blocks.
6. Small writes cost about the same memory, and about the same writes to sync, whether or not the file ends at a page's end.
7. Other people's work doesn't hold mine up. My small sync doesn't wait for a large write for the sake of space that the removal of a saved file could give it at no such cost. Syncs and steps stay quick beside pending writes to files that have since been removed, cut or replaced.
8. A call that's refused changes nothing. A call only fails with `:volume_full` or `:names_full` if it would succeed with more space, and a sync never fails for lack of it.
9. A step never writes more than its budget, and never saves an operation ahead of an older one that's pending, even if the power fails between its rounds. It accepts `least_budget()` and every larger budget, and refuses every smaller one. If I change nothing more, such steps end with nothing pending, however full the volume is.
10. A crash shows no page that was written ahead until its operation is saved, and nothing writes that page again unless it has changed.
11. After a discard, my file reads exactly as it was last saved, and every other file reads as before. The discard writes nothing, and no operation that it dropped is ever saved or reported.
12. Following README.md after a refused discard never loses the bytes that the file last saved.

## Other rules
Names and files:
- Paths begin with `/`. Spare slashes are ignored, the names `.` and `..` are refused, and names are compared byte for byte.
- A name has no limit of its own, apart from the room for names that the volume was formatted with.
- There are no links, open handles or sparse files. A gap in a file is zeros, and takes blocks.

Operations:
- Writing no bytes, resizing to the same size and renaming to the same path aren't operations.
- Operations are numbered from 1 again after each mount.
- A pending operation keeps its bytes in memory even if they've since been overwritten. If it changes little of a page that's still pending, whole or partial, it keeps only what changed.
- A resize adds nothing to `pending_bytes()`, and nor does the gap before a write. Their pages of zeros are written ahead like any others.
- A step's report gives no causes. If the step saves no operation, its method is `:nothing`.

Space:
- An overwrite needs a free block for each one that it touches, and so does the first append after a pending cut. Removing or cutting a file needs none.
- Whose space is reused is settled by the call that needs the space, and not by the sync. Space that's freed in between doesn't change it.
- A discard gives each block back to where its file got it. If another file's write has taken it since, that write now depends on the operation that my file got it from, if that's still pending.

What a crash can find:
- A file that was never synced can be found empty, if another sync needed its name but not its bytes.
- A rename that replaced a file no longer needs the writes that were discarded. Saving it puts the file there as it was last saved, which may be empty.
- On a full volume, a file may reuse its own blocks. An interrupted sync may then leave it as one of its earlier calls did, such as cut to nothing.

The disk:
- In a crash, each sector of 512 bytes is written whole or not at all.
- A torn commit is told by a 32-bit XXH32, so about one in four billion would pass for whole. It's no defense against bytes that were chosen to collide.
- A mount fails with `:damaged` if the format isn't version 2, if the header or the table is damaged, or if a damaged commit has another after it. It also fails if damage raises the number of any commit in the log past the next one.
- A table's entries are in no fixed order, except that each comes after its folder's.
- If an append's first page has been written ahead, a compaction still writes the file's saved tail to that block, and leaves the page as it is.
