// Helpers for the tests in this folder.
import ./contents { Contents }
import ./disk { Block }
import ./loader { Loader }
import ./records { Record }
import ./tree { NodeId, Tree }

pub fn encode(all: [Record]) -> List<u8> {
  var out = List<u8>()
  for record in all { records.put(edit out, record) }
  out
}

pub fn apply(edit loader: Loader, all: [Record]) {
  var freed = List<Block>()
  for record in all { loader.apply(record, edit freed) }
}

pub fn tree_of(all: [Record]) -> Tree {
  var loader = Loader.new()
  apply(edit loader, all)
  loader.tree
}

// Each node's folder, name and contents, whatever its index.
pub fn nodes_of(tree: Tree) -> Map<NodeId, (NodeId, Text, Contents?)> {
  var found = Map<NodeId, (NodeId, Text, Contents?)>()
  for at, slot in tree.nodes {
    node = slot else continue
    contents: Contents? = if node.body is :file(it) { it } else { none }
    found[node.id] = (tree.node(node.folder).id, tree.name(at), contents)
  }

  found
}
