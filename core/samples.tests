// Helpers for the tests in this folder.
import ./disk { Block }
import ./records
import ./tree { Record, Tree }

pub fn encode(all: [Record]) -> List<u8> {
  var out = List<u8>()
  for record in all { records.put(edit out, record) }
  out
}

// Returns the blocks that were freed.
pub fn apply(edit tree: Tree, record: Record) -> ignorable List<Block> {
  var freed = List<Block>()
  tree.apply(record, edit freed)
  freed
}
