import ./contents { Write }
import ./records { Record }
import ./samples

fn encode(tree: Tree) -> List<u8> {
  table = Table.of(tree)
  table.bytes(0, table.size)
}

// The file is older than the folder that it's in.
fn sample() -> Tree {
  samples.tree_of([
    Record { node: 1, change: :create(Link { folder: root, name: "a" }, :file) },
    Record { node: 1, change: :write(Write { size: 5000, first: 0, blocks: [9, 4] }) },
    Record { node: 2, change: :create(Link { folder: root, name: "docs" }, :folder) },
    Record { node: 1, change: :move(Link { folder: 2, name: "né" }) },
  ])
}

test "a table reads back, and has the size that the totals predict" {
  tree = each(sample(), Tree.new())
  found = decode(encode(tree)).tree
  expect samples.nodes_of(found) == samples.nodes_of(tree)
  expect found.totals == tree.totals and found.next_id == tree.next_id
  expect encode(tree).size == table_size(tree.totals)
}

test "a table that's cut short, or has an entry twice, is damaged" {
  bytes = encode(sample())
  expect decode(bytes[..bytes.size - 1]) fails :damaged
  expect decode(bytes + bytes) fails :damaged
}
