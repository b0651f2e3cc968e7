import ./samples
import ./contents { Write }
import ./tree { Place, Record }

fn encode(tree: Tree) -> List<u8> {
  table = Table.of(tree)
  table.bytes(0, table.size)
}

// The file is older than the folder that it's in.
fn sample() -> Tree {
  var tree = Tree.new()
  records = [
    Record { node: 1, change: :create(Place { folder: root, name: "a" }, :file) },
    Record { node: 1, change: :write(Write { size: 5000, first: 0, blocks: [9, 4] }) },
    Record { node: 2, change: :create(Place { folder: root, name: "docs" }, :folder) },
    Record { node: 1, change: :move(Place { folder: 2, name: "né" }) },
  ]

  for record in records { samples.apply(edit tree, record) }
  tree
}

test "a table reads back, and has the size that the totals predict" {
  tree = each(sample(), Tree.new())
  expect decode(encode(tree)) == tree
  expect encode(tree).size == table_size(tree.totals)
}

test "a table that's cut short, or has an entry twice, is damaged" {
  bytes = encode(sample())
  expect decode(bytes[..bytes.size - 1]) fails :damaged
  expect decode(bytes + bytes) fails :damaged
}
