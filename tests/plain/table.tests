// A whole tree as bytes. Each node has an entry, which comes after its folder's:
//
//   1 byte         1 for a file, or 0 for a folder
//   8 bytes each   its id, its folder's id, its size, and the size of its name
//   the name
//   4 bytes each   its blocks
//
// The widths are fixed so that each sync can tell what a table would cost without making one.
import cursor { Cursor }
import ./contents { Write }
import ./disk { blocks_for }
import ./problem { Problem }
import ./tree { Node, NodeId, Place, Record, Totals, Tree, root }

pub const entry_size = 33
pub const block_number_size = 4

// The part of a table that isn't lists of blocks.
pub fn names_size(totals: Totals) -> Size { totals.nodes * entry_size + totals.name_bytes }

pub fn table_size(totals: Totals) -> Size { names_size(totals) + totals.blocks * block_number_size }

// Tails are left out, so they have to be written to their blocks.
pub fn encode(tree: Tree) -> List<u8> {
  var out = List<u8>(), waiting: List<NodeId> = [root]
  while waiting.pop() is some(id) {
    node = tree.nodes[id]
    if id != root { put_entry(edit out, id, node) }
    if node.body is :folder(entries) {
      for _, child in entries { waiting.push(child) }
    }
  }

  out
}

fn put_entry(edit out: List<u8>, id: NodeId, node: Node) {
  size = if node.body is :file(contents) { contents.size } else { 0 }
  out.push(if node.body is :file(_) { 1 } else { 0 })
  for number in [id, node.place.folder, size, node.place.name.size] { out.put_le64(u64(number)) }
  out.extend(node.place.name)
  if node.body is :file(contents) {
    for block in contents.blocks { out.put_le32(block) }
  }
}

pub fn decode(bytes: [u8]) -> Tree fails Problem {
  var input = cursor.new(bytes), tree = Tree.new()
  while not input.is_at_end() {
    read_entry(edit input, edit tree) catch _ { fail :damaged }
  }

  tree
}

fn read_entry(edit input: Cursor, edit tree: Tree) {
  is_file = input.u8() == 1
  node = read_size(edit input)
  folder = read_size(edit input)
  size = read_size(edit input)
  name = input.bytes(read_size(edit input)).utf8() else fail Problem.damaged
  place = Place { folder, name }
  _ = tree.apply(Record { node, change: :create(place, if is_file { :file } else { :folder }) })
  if size == 0 { return }

  numbers = input.bytes(blocks_for(size) * block_number_size)
  blocks = List.filled_by(blocks_for(size), i => numbers.load_le32(i * block_number_size))
  _ = tree.apply(Record { node, change: :write(Write { size, first: 0, blocks }) })
}

fn read_size(edit input: Cursor) -> Size { Size.of(input.le64()) else fail Problem.damaged }
