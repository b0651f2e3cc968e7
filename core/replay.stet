// Applies commits to a saved tree. The tree remembers the number of the last commit that it
// includes, so a commit that comes round again is passed over.
import ./disk { Block }
import ./loader { Loader }
import ./problem { Problem }
import ./records { Record }

// Records that are saved together or not at all. Commits are numbered from 1, with no gaps.
pub data Commit { number: Size, records: List<u8> }

// The records that were applied are kept for the next compaction, in the form that it takes.
pub data Saved { loader: Loader, last_commit: Size, block_count: u32, applied: List<u8> = [] }

pub fn Saved.replay(edit self, commits: [Commit]) fails Problem {
  claim if succeeds {
    every commit in commits { commit.number <= @last_commit }
  }

  claim if every commit in commits { commit.number <= old @last_commit } {
    succeeds and identical(self, old self)
  }

  for commit in commits {
    if commit.number <= @last_commit { continue }
    if commit.number != @last_commit + 1 { fail :damaged }
    apply_all(edit @loader, edit @applied, commit.records, @block_count)
    @last_commit = commit.number
  }
}

fn apply_all(edit loader: Loader, edit applied: List<u8>, bytes: [u8], block_count: u32)
    fails Problem {
  var freed = List<Block>()

  // A record is saved only after all that it depends on, so none is refused on a sound disk.
  records.read_each(bytes, block_count, record => {
    replaced = loader.apply(record, edit freed)
    freed.clear()
    records.put(edit applied, record)
    if replaced is some(node) { records.put(edit applied, Record { node, change: :remove }) }
  }) catch _ {
    fail :damaged
  }
}

// This is only here for its proof.
pub fn replaying_twice_is_replaying_once(take saved: Saved, commits: [Commit]) -> ProofOnly<Bool> {
  claim result

  saved.replay(commits) catch _ { return proof_only(true) }
  spec once = saved
  saved.replay(commits) catch _ { return proof_only(false) }
  proof_only(identical(saved, once))
}
