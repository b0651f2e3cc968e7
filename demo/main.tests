import system { FakeLog, FakeStdout }

test "the demo shows each kind of dependency, a crash and a checkpoint" {
  var stdout = FakeStdout.new()
  code = with Console = edit stdout, Log = FakeLog.new() { main() }
  expect code == 0
  expect stdout.out.utf8_lossy().trim_end() == """
    A 12 MB upload is pending. A new file needs only its folder.
    sync /db/wal -> short commit: 3 operations in 1 write, 2 left in memory
      #3 make folder /db (for the sync: made or moved a folder above it)
      #4 create /db/wal (for the sync: gave it its name)
      #5 append 8 bytes to /db/wal (for the sync: made or changed the file)

    An ordinary append takes one write.
    sync /db/wal -> short commit: 1 operation in 1 write, 2 left in memory
      #6 append 8 bytes to /db/wal (for the sync: made or changed the file)

    A new log needs the rename that vacated its name.
    sync /db/wal -> short commit: 3 operations in 1 write, 2 left in memory
      #7 rename /db/wal to /db/wal.1 (for #8: vacated its name)
      #8 create /db/wal (for the sync: gave it its name)
      #9 append 8 bytes to /db/wal (for the sync: made or changed the file)

    The upload fills the volume, so a new file reuses the old log's block.
    sync /db/table -> short commit: 3 operations in 2 writes, 3 left in memory
      round 1: #11 remove /db/wal.1 (for #13: freed blocks that it reuses)
      round 2: #12 create /db/table (for the sync: gave it its name)
      round 2: #13 append 7 bytes to /db/table (for the sync: made or changed the file)

    The machine crashes. The synced files are there, and the upload isn't.
      / has db
      /db/table holds a=1,b=2
      /db/wal holds set c=3;

    After 2,000 renames, it's cheaper to save the result than the steps.
    sync /db/table -> full checkpoint in 4 writes
    """
}
