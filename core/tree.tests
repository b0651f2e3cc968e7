import ./samples

// It has /docs/old/, /empty/, and the files /docs/a and /b.
fn sample() -> Tree {
  var tree = Tree.new()
  for path in ["/docs/", "/docs/old/", "/empty/", "/docs/a", "/b"] {
    kind: Kind = if path.ends_with("/") { :folder } else { :file }
    samples.apply(edit tree, Record {
      node: tree.next_id,
      change: :create(tree.place_of(path), kind),
    })
  }

  write = Write { size: 1, first: 0, blocks: [9], tail: [1] }
  samples.apply(edit tree, Record { node: tree.find("/b"), change: :write(write) })
  tree
}

fn Tree.rename(edit self, from: Str, to: Str) -> List<Block> {
  samples.apply(edit self, Record { node: @find(from), change: :move(@place_of(to)) })
}

test "paths are absolute, and spare slashes are ignored" {
  tree = sample()
  expect tree.find("/") == root and tree.find("//docs//a") == tree.find("/docs/a")
  expect tree.place_of("/docs/né/") == Place { folder: tree.find("/docs"), name: "né" }
  expect tree.find("/docs/b") fails :missing
  expect tree.find("/b/c") fails :not_a_folder
  expect tree.place_of("//") fails :is_root

  bad = each("", "docs", "/docs/..", "/./b")
  expect tree.find(bad) fails :bad_path
  expect tree.place_of(bad) fails :bad_path
}

test "a move replaces the file that was there, and frees its blocks" {
  var tree = sample()
  moved = tree.find("/docs/a")
  expect tree.totals == Totals { nodes: 5, name_bytes: 14, blocks: 1, tails: 1 }
  expect tree.rename("/docs/a", "/b") == [9]
  expect tree.find("/b") == moved
  expect tree.find("/docs/a") fails :missing
  expect tree.totals == Totals { nodes: 4, name_bytes: 13 }
}

test "a folder takes its contents with it" {
  var tree = sample()
  _ = tree.rename("/docs", "/empty")
  expect tree.lineage(tree.find("/empty/a")) == [tree.find("/empty/a"), tree.find("/empty")]
}

test "a record that's refused changes nothing" {
  var tree = sample()
  expect tree.rename("/docs", "/docs/old/docs") fails :into_itself
  expect tree.rename("/empty", "/docs") fails :not_empty
  expect tree.rename("/b", "/empty") fails :not_a_file
  expect tree.rename("/empty", "/b") fails :not_a_folder
  expect tree.rename("/empty", "/b/c") fails :not_a_folder
  expect tree.rename("/", "/c") fails :is_root
  expect samples.apply(edit tree, Record {
    node: tree.find("/docs"),
    change: :remove,
  }) fails :not_empty

  expect samples.apply(edit tree, Record { node: 99, change: :remove }) fails :missing
  expect samples.apply(edit tree, Record {
    node: 99,
    change: :create(tree.place_of("/b"), :file),
  }) fails :exists

  expect tree == sample()
}
