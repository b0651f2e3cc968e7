# Notes

## Open questions
- **What if a synced file is changed again, and another sync needs that change?** Say `/log` is synced and then renamed to `/log.1`, and a new `/log` is synced. Both files can't be at their synced path. Here the later change wins: a synced file keeps its bytes and path until a later change to it, or to a folder above it, is saved. The sync that saves such a change always lists it.
- **What does "cheaper" measure?** Here it's the number of blocks that this sync writes. A tie goes to the short commit.

## Rules that must always hold
1. After a crash, a file that I synced has the bytes that I synced, at the path where I synced it.
2. A short commit saves exactly the pending operations that my file depends on, directly or indirectly. Everything else stays in memory.
3. Replaying the records twice gives the same volume as replaying them once.
4. Whenever the power fails, the volume mounts again, and no file shows another file's bytes or half of a write.
5. A sync falls back to a full checkpoint only when that writes fewer blocks, and its report says truly what it saved and what that cost.
6. Syncing a small append takes one write, and one more if it fills a block, whatever else is pending, while the log has room.
7. A call that's refused changes nothing, and a sync never fails for lack of space.
