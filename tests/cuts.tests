// Power cuts while a synced file is being cut short.
import justsync { Crash, Volume, block_size }
import ./driver { interrupted, save }

const crashes = [Crash.lose_all, :keep_all] + List.filled_by(16, seed => Crash.scramble(seed))

// Wherever the save is interrupted, the file holds one of the answers. After it, it holds the last.
fn expect_one_of(take volume: Volume, synced: Text?, file: Str, answers: [Text]) {
  for found in interrupted(volume, synced, crashes) {
    expect answers.has(found.read(file).utf8_lossy())
  }

  _ = save(edit volume, synced)
  for crash in crashes {
    expect Volume.mount(volume.after_crash(crash)).read(file).utf8_lossy() == answers.last()
  }
}

// The log fills up and is compacted while the cut is pending.
fn with_cut_wal() -> Volume {
  var volume = Volume.format(4096)
  volume.create("/wal")
  volume.append("/wal", "set a=1;set b=2;")
  volume.sync("/wal")
  volume.resize("/wal", 8)
  volume.create("/other")
  for _ in 0..64 {
    volume.append("/other", "x")
    volume.sync("/other")
  }

  volume
}

// The same, with a log of one block.
fn with_cut_file(text: Str, size: Size) -> Volume {
  var volume = Volume.format(100, log_blocks: 1, name_blocks: 1)
  volume.create("/a")
  volume.append("/a", text)
  volume.sync("/a")
  volume.resize("/a", size)
  volume.create("/b")
  volume.sync("/b")
  volume
}

test "a checkpoint saves a pending cut whole or not at all" {
  expect_one_of(with_cut_wal(), none, "/wal", ["set a=1;set b=2;", "set a=1;"])
}

test "so does a sync of another file that falls back to a checkpoint" {
  var volume = with_cut_wal()
  for _ in 0..1000 {
    volume.rename("/other", "/other.1")
    volume.rename("/other.1", "/other")
  }

  expect volume.explain("/other").method == :checkpoint
  expect_one_of(volume, "/other", "/wal", ["set a=1;set b=2;", "set a=1;"])
}

test "a cut in a file's first block is saved whole or not at all" {
  expect_one_of(with_cut_file("hello world", 5), none, "/a", ["hello world", "hello"])
}

test "a cut in a later block is saved whole or not at all" {
  long = "x".repeat(5000)
  expect_one_of(with_cut_file(long, 4500), none, "/a", [long, "x".repeat(4500)])
}

test "a cut and an append after it are saved together" {
  var volume = with_cut_file("hello world", 5)
  volume.append("/a", "!")
  expect_one_of(volume, none, "/a", ["hello world", "hello!"])
}

test "bytes that were cut off don't come back when the file grows" {
  var volume = with_cut_file("hello world", 5)
  volume.checkpoint()
  volume.resize("/a", 11)
  expect_one_of(volume, each<Text?>("/a", none), "/a", ["hello", "hello" + "\0".repeat(6)])
}

test "a file that's rewritten into its own blocks is found as one of its calls left it" {
  var volume = Volume.format(100, log_blocks: 8, name_blocks: 1)
  (before, after) = ("x".repeat(volume.free_blocks() * block_size), "y".repeat(block_size))
  volume.create("/a")
  volume.append("/a", before)
  volume.sync("/a")
  volume.resize("/a", 0)
  volume.append("/a", after)
  expect_one_of(volume, "/a", "/a", [before, "", after])
}
