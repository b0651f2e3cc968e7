// Applies commits to a saved tree. The tree remembers the number of the last commit that it
// includes, so a commit that comes round again is passed over.
import ./problem { Problem }
import ./tree { Record, Tree }

// Records that are saved together or not at all. Commits are numbered from 1, with no gaps.
pub data Commit { number: Size, records: List<Record> }

pub data Saved { tree: Tree, last_commit: Size }

pub fn Saved.replay(edit self, commits: [Commit]) fails Problem {
  for commit in commits {
    if commit.number <= @last_commit { continue }
    if commit.number != @last_commit + 1 { fail :damaged }
    apply_all(edit @tree, commit.records)
    @last_commit = commit.number
  }
}

fn apply_all(edit tree: Tree, records: [Record]) fails Problem {
  // A record is saved only after all that it depends on, so none is refused on a sound disk.
  for record in records {
    _ = tree.apply(record) catch _ { fail :damaged }
  }
}
