// A volume's files and folders. Running an operation and replaying it after a crash both come down
// to the same calls here.
import ./block_map { Moves, moved }
import ./contents { Contents, Write }
import ./disk { Block, block_size, blocks_for }
import ./problem { Problem }

// On the disk, a node goes by its id, which isn't reused while the volume is mounted.
pub type NodeId = Size

// In memory, it goes by its index in the tree's list, which is reused once it has been removed.
pub type Index = Size

pub const root = 0  // This is both its id and its index.

pub type Kind = file | folder
pub data Place { folder: Index, name: Str }

pub type Body = file(Contents) | folder(Map<Text, Index>)

pub fn Body.empty(kind: Kind) -> Body {
  if kind is :file { :file(Contents {}) } else { :folder(Map()) }
}

// Its name is the key at this position in its folder's entries.
pub data Node { id: NodeId, folder: Index, position: Size, body: Body }

// Running totals, which give a checkpoint's cost without a walk. They leave out the root.
pub data Totals { nodes: Size = 0, name_bytes: Size = 0, blocks: Size = 0, tails: Size = 0 }

pub type Tree {
  pub readonly nodes: List<Node?>,
  unused: List<Index> = [],
  pub readonly next_id: NodeId = root + 1,
  pub readonly totals: Totals = Totals {},
}
  claim @unused.all_distinct(at => at)
    and every at in @unused { at < @nodes.size and @nodes[at] is none }

pub fn Tree.new() -> Tree {
  Tree { nodes: [Node { id: root, folder: root, position: 0, body: Body.empty(:folder) }] }
}

pub inline fn Tree.node(self, at: Index) -> edit Node { @nodes[at] else panic("it's in the tree") }

pub inline fn Tree.entries(self, at: Index) -> read Map<Text, Index> fails Problem {
  :folder(entries) = @node(at).body else fail :not_a_folder
  entries
}

pub inline fn Tree.contents(self, at: Index) -> read Contents fails Problem {
  :file(contents) = @node(at).body else fail :not_a_file
  contents
}

pub fn Tree.ends_within_page(self, at: Index) -> Bool {
  @node(at).body is :file(contents) and contents.size % block_size != 0
}

pub fn Tree.name(self, at: Index) -> Str {
  if at == root { return "" }
  node = @node(at)
  :folder(entries) = @node(node.folder).body else panic("a node is in a folder")
  entries.key_at(node.position)
}

pub fn Tree.occupant(self, place: Place) -> Index? fails Problem {
  @entries(place.folder).get(place.name)
}

// Whether a node is the folder, or is somewhere inside it.
fn Tree.is_within(self, node: Index, folder: Index) -> Bool {
  var at = node
  while at != folder and at != root { at = @node(at).folder }
  at == folder
}

// Fails if the node can't go in the folder under any name.
pub fn Tree.check_movable(self, at: Index, folder: Index) fails Problem {
  if at == root { fail :is_root }
  if @is_within(folder, at) { fail :into_itself }
}

pub fn Tree.find(self, path: Str) -> Index fails Problem {
  check_spelling(path)
  var at: Index = root, start: Size = 1
  while start < path.size {
    var end = start
    while end < path.size and path[end] != '/' { end += 1 }
    if end > start { at = @entries(at).get(path[start..end]) else fail :missing }
    start = end + 1
  }

  at
}

// Returns the place that a path names, whether or not anything is there.
pub fn Tree.place_of(self, path: Str) -> Place fails Problem {
  from path

  check_spelling(path)
  (above, name) = split_last(path)
  if name.is_empty() { fail :is_root }
  Place { folder: @find(above), name }
}

pub fn last_name(path: Str) -> Str { split_last(path).1 }

fn split_last(path: Str) -> (Str, Str) {
  var end = path.size
  while end > 0 and path[end - 1] == '/' { end -= 1 }
  var start = end
  while start > 0 and path[start - 1] != '/' { start -= 1 }
  (path[..start], path[start..end])
}

// A path begins with a slash, and has no name that's . or .. in it.
inline fn check_spelling(path: Str) fails Problem {
  if not path.starts_with("/") { fail :bad_path }

  // Both names begin with a dot. Every call comes through here, and searching for the first dot is
  // quicker than this loop, which a path with none then skips.
  for at in path.find_or_end('.')..path.size {
    if path[at] == '.' and path[at - 1] == '/' and path[at..].cut('/').0 is "." | ".." {
      fail :bad_path
    }
  }
}

// Each change below adds the blocks that it frees to `freed`. One that's refused changes nothing.

// The body is a file with no tail, or an empty folder. No node in the tree has the id.
pub fn Tree.add(edit self, id: NodeId, place: Place, take body: Body) -> ignorable Index
    fails Problem {
  claim if succeeds { @occupant(place) == result } else { identical(self, old self) }

  if @occupant(place) is not none { fail :exists }
  @next_id = max(@next_id, NodeId.of(id + 1) else fail :damaged)
  @totals.nodes += 1
  if body is :file(contents) { @totals.blocks += contents.blocks.size }

  at = @unused.pop() else @nodes.size
  node = Node { id, folder: place.folder, position: @link(place, at), body }
  if at == @nodes.size { @nodes.push(node) } else { @nodes[at] = node }
  at
}

// A move replaces whatever is at its destination.
pub fn Tree.move(edit self, at: Index, place: Place, edit freed: List<Block>) fails Problem {
  occupant = @occupant(place)
  @check_movable(at, place.folder)
  if occupant == at { return }
  if occupant is some(other) {
    match (@node(at).body is :file(_), @node(other).body is :file(_)) {
      (true, false) => fail :not_a_file
      (false, true) => fail :not_a_folder
      else => @remove(other, edit freed)
    }
  }

  @unlink(at)
  position = @link(place, at)
  edit node = @node(at)
  (node.folder, node.position) = (place.folder, position)
}

pub fn Tree.remove(edit self, at: Index, edit freed: List<Block>) fails Problem {
  if at == root { fail :is_root }
  match @node(at).body {
    :folder(entries) => if not entries.is_empty() { fail :not_empty }
    :file(contents) => {
      freed.extend(contents.blocks)
      @totals.blocks -= contents.blocks.size
      @totals.tails -= tail_count(contents)
    }
  }

  @unlink(at)
  @nodes[at] = none
  @unused.push(at)
  @totals.nodes -= 1
}

pub inline fn Tree.write(edit self, at: Index, write: Write, edit freed: List<Block>)
    fails Problem {
  if edit @nodes[at] is some(node) and edit node.body is :file(contents) {
    if not contents.accepts(write) { fail :damaged }
    @totals.blocks -= contents.blocks.size
    @totals.tails -= tail_count(contents)
    contents.apply(write, edit freed)
    @totals.blocks += contents.blocks.size
    @totals.tails += tail_count(contents)
    return
  }

  fail :not_a_file
}

// Gives a file back an earlier size and tail, and the blocks that these pages had then.
pub fn Tree.restore(
  edit self,
  at: Index,
  size: Size,
  pages: Map<Size, Block>,
  take tail: List<u8>,
) {
  if edit @node(at).body is :file(contents) {
    @totals.blocks += blocks_for(size) - contents.blocks.size
    @totals.tails += Int(not tail.is_empty()) - tail_count(contents)
    contents.blocks.truncate(blocks_for(size))
    for page in contents.blocks.size..blocks_for(size) { contents.blocks.push(pages[page]) }
    for page, block in pages { contents.blocks[page] = block }
    (contents.size, contents.tail) = (size, tail)
    return
  }

  panic("only a file is restored")
}

// Moves the blocks of those of these pages that a file still has. The index may be unused by now.
pub fn Tree.move_blocks(edit self, at: Index, first: Size, count: Size, moves: Moves) {
  if edit @nodes[at] is some(node) and edit node.body is :file(contents) {
    for page in first..min(first + count, contents.blocks.size) {
      contents.blocks[page] = moved(contents.blocks[page], moves)
    }
  }
}

fn tail_count(contents: Contents) -> Size { Int(not contents.tail.is_empty()) }

// Returns the name's position in its folder.
fn Tree.link(edit self, place: Place, at: Index) -> Size {
  @totals.name_bytes += place.name.size
  if edit @node(place.folder).body is :folder(entries) {
    return entries.position_or_insert(place.name, at)
  }

  panic("the place was found to be in a folder")
}

fn Tree.unlink(edit self, at: Index) {
  (folder, position) = (@node(at).folder, @node(at).position)
  name = copy @name(at)
  @totals.name_bytes -= name.size
  if edit @node(folder).body is :folder(entries) {
    entries.swap_remove(name)
    if position == entries.size { return }
    moved = entries.value_at(position)
    @node(moved).position = position
  }
}

// Drops a file's tail, which has been written to its block. The index may be unused by now.
pub fn Tree.drop_tail(edit self, at: Index) {
  if edit @nodes[at] is some(node) and edit node.body is :file(contents) {
    @totals.tails -= tail_count(contents)
    contents.tail = []
  }
}

// The same, for every file.
pub fn Tree.drop_tails(edit self) {
  for at in 0..@nodes.size { @drop_tail(at) }
}
