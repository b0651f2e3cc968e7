// It has /docs/old/, /empty/, and the files /docs/a and /b.
fn sample() -> Tree {
  var tree = Tree.new()
  for path in ["/docs/", "/docs/old/", "/empty/", "/docs/a", "/b"] {
    kind: Kind = if path.ends_with("/") { :folder } else { :file }
    tree.add(tree.next_id, tree.place_of(path), Body.empty(kind))
  }

  var freed = List<Block>()
  tree.write(tree.find("/b"), Write { size: 1, first: 0, blocks: [9], tail: [1] }, edit freed)
  tree
}

fn Tree.rename(edit self, from: Str, to: Str) -> List<Block> {
  var freed = List<Block>()
  @move(@find(from), @place_of(to), edit freed)
  freed
}

test "paths are absolute, and spare slashes are ignored" {
  tree = sample()
  expect tree.find("/") == root and tree.find("//docs//a") == tree.find("/docs/a")
  expect tree.place_of("/docs/né/") == Place { folder: tree.find("/docs"), name: "né" }
  expect tree.find("/docs/b") fails :missing
  expect tree.find("/b/c") fails :not_a_folder
  expect tree.place_of("//") fails :is_root

  bad = each("", "docs", "/docs/..", "/./b")
  expect tree.find(bad) fails :bad_path
  expect tree.place_of(bad) fails :bad_path
}

test "whether a path is bad depends only on how it's spelled" {
  tree = sample()
  choices: List<Text> = ["docs", "b", "gone", "", ".", "..", "..."]
  names: List<Text> = List.filled_by(3, _ => choices[each(0..choices.size)])
  path = "/" + names.join("/")
  is_bad = names.has(".") or names.has("..")
  expect is_refused_as_bad(() => { _ = tree.find(path) }) == is_bad
  expect is_refused_as_bad(() => { _ = tree.place_of(path) }) == is_bad
}

fn is_refused_as_bad(call: fn() fails Problem) -> Bool {
  call() catch problem { return problem is :bad_path }
  false
}

test "a move replaces the file that was there, and frees its blocks" {
  var tree = sample()
  moved = tree.find("/docs/a")
  expect tree.totals == Totals { nodes: 5, name_bytes: 14, blocks: 1, tails: 1 }
  expect tree.rename("/docs/a", "/b") == [9]
  expect tree.find("/b") == moved
  expect tree.find("/docs/a") fails :missing
  expect tree.totals == Totals { nodes: 4, name_bytes: 13 }
}

test "a folder takes its contents with it" {
  var tree = sample()
  _ = tree.rename("/docs", "/empty")
  at = tree.find("/empty/a")
  expect tree.name(at) == "a" and tree.node(at).folder == tree.find("/empty")
  expect tree.name(tree.find("/empty")) == "empty" and tree.node(tree.find("/empty")).folder == root
}

test "a change that's refused changes nothing" {
  var tree = sample()
  expect tree.rename("/docs", "/docs/old/docs") fails :into_itself
  expect tree.rename("/empty", "/docs") fails :not_empty
  expect tree.rename("/b", "/empty") fails :not_a_file
  expect tree.rename("/empty", "/b") fails :not_a_folder
  expect tree.rename("/empty", "/b/c") fails :not_a_folder
  expect tree.rename("/", "/c") fails :is_root

  var freed = List<Block>()
  expect tree.remove(tree.find("/docs"), edit freed) fails :not_empty
  expect tree.add(99, tree.place_of("/b"), Body.empty(:file)) fails :exists
  expect tree == sample()
}
