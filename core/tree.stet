// A volume's files and folders. Running an operation and replaying it after a crash both come down
// to applying its record here.
import ./contents { Contents, Write }
import ./disk { Block }
import ./problem { Problem }

// Records name files by id and not by path, so a write doesn't depend on the renames before it.
pub type NodeId = Size
pub const root: NodeId = 0

pub type Kind = file | folder
pub data Place { folder: NodeId, name: Str }

// A move replaces whatever is at its destination.
pub type Change = create(Place, Kind) | move(Place) | remove | write(Write)
pub data Record { node: NodeId, change: Change }

pub type Body = file(Contents) | folder(Map<Text, NodeId>)
pub data Node { folder: NodeId, name: Text, body: Body }

pub fn Node.place(self) -> Place { Place { folder: @folder, name: @name } }

pub fn Node.new(place: Place, kind: Kind) -> Node {
  body: Body = if kind is :file { :file(Contents {}) } else { :folder(Map()) }
  Node { folder: place.folder, name: place.name, body }
}

// Running totals, which give a checkpoint's cost without a walk. They leave out the root.
pub data Totals { nodes: Size = 0, name_bytes: Size = 0, blocks: Size = 0, tails: Size = 0 }

pub type Tree {
  pub readonly nodes: Map<NodeId, Node>,
  pub readonly next_id: NodeId = root + 1,
  pub readonly totals: Totals = Totals {},
}

pub fn Tree.new() -> Tree {
  top = Node { folder: root, name: "", body: :folder(Map()) }
  Tree { nodes: Map.of_pairs([(root, top)]) }
}

pub fn Tree.entries(self, id: NodeId) -> read Map<Text, NodeId> fails Problem {
  node = @nodes.get(id) else fail :missing
  :folder(entries) = node.body else fail :not_a_folder
  entries
}

pub fn Tree.contents(self, id: NodeId) -> read Contents fails Problem {
  node = @nodes.get(id) else fail :missing
  :file(contents) = node.body else fail :not_a_file
  contents
}

pub fn Tree.occupant(self, place: Place) -> NodeId? fails Problem {
  @entries(place.folder).get(place.name)
}

// Returns the node that a record would remove by moving another into its place.
pub fn Tree.replaced_by(self, record: Record) -> NodeId? fails Problem {
  :move(place) = record.change else return none
  occupant = @occupant(place)
  if occupant == record.node { none } else { occupant }
}

// Returns the node and the folders above it, from the bottom up and without the root.
pub fn Tree.lineage(self, id: NodeId) -> List<NodeId> {
  var found = List<NodeId>(), at = id
  while at != root {
    found.push(at)
    at = @nodes[at].folder
  }

  found
}

pub fn Tree.find(self, path: Str) -> NodeId fails Problem {
  if not path.starts_with("/") { fail :bad_path }
  var at = root
  for name in path.split('/') {
    if name.is_empty() { continue }
    if is_dots(name) { fail :bad_path }
    at = @entries(at).get(name) else fail :missing
  }

  at
}

// Returns the place that a path names, whether or not anything is there.
pub fn Tree.place_of(self, path: Str) -> Place fails Problem {
  from path

  if not path.starts_with("/") { fail :bad_path }
  (above, name) = split_last(path)
  if name.is_empty() { fail :is_root }
  if is_dots(name) { fail :bad_path }
  Place { folder: @find(above), name }
}

pub fn last_name(path: Str) -> Str { split_last(path).1 }

fn split_last(path: Str) -> (Str, Str) {
  var end = path.size
  while end > 0 and path[end - 1] == '/' { end -= 1 }
  var start = end
  while start > 0 and path[start - 1] != '/' { start -= 1 }
  (path[..start], path[start..end])
}

fn is_dots(name: Str) -> Bool { name == "." or name == ".." }

// Adds the blocks that the record frees to `freed`. A record that's refused changes nothing.
pub fn Tree.apply(edit self, record: Record, edit freed: List<Block>) fails Problem {
  match record.change {
    :create(place, kind) => @add(record.node, Node.new(place, kind))
    :move(place) => @move(record.node, place, edit freed)
    :remove => @remove(record.node, edit freed)
    :write(write) => @write(record.node, write, edit freed)
  }
}

// The node is a file with no tail, or an empty folder.
pub fn Tree.add(edit self, id: NodeId, take node: Node) fails Problem {
  if @occupant(node.place()) is not none or @nodes.has(id) { fail :exists }
  after = NodeId.of(id + 1) else fail :damaged
  @link(node.place(), id)
  @totals.nodes += 1
  if node.body is :file(contents) { @totals.blocks += contents.blocks.size }
  @nodes[id] = node
  @next_id = max(@next_id, after)
}

fn Tree.move(edit self, id: NodeId, place: Place, edit freed: List<Block>) fails Problem {
  if id == root { fail :is_root }
  if not @nodes.has(id) { fail :missing }
  occupant = @occupant(place)
  if occupant == id { return }
  if @lineage(place.folder).has(id) { fail :into_itself }

  if occupant is some(other) {
    match (@nodes[id].body is :file(_), @nodes[other].body is :file(_)) {
      (true, false) => fail :not_a_file
      (false, true) => fail :not_a_folder
      else => @remove(other, edit freed)
    }
  }

  edit node = @nodes[id]
  (folder, name) = (replace(edit node.folder, place.folder), replace(edit node.name, place.name))
  @unlink(Place { folder, name })
  @link(place, id)
}

fn Tree.remove(edit self, id: NodeId, edit freed: List<Block>) fails Problem {
  if id == root { fail :is_root }
  if @nodes.get(id)?.body is some(:folder(entries)) and not entries.is_empty() { fail :not_empty }
  Node { folder, name, body } = @nodes.swap_remove(id) else fail :missing
  @unlink(Place { folder, name })
  @totals.nodes -= 1

  :file(contents) = take body else return
  @totals.blocks -= contents.blocks.size
  @totals.tails -= tail_count(contents)
  freed.append(take contents.blocks)
}

fn Tree.write(edit self, id: NodeId, write: Write, edit freed: List<Block>) fails Problem {
  edit node = @nodes.get(id) else fail :missing
  if edit node.body is :file(contents) {
    if not contents.accepts(write) { fail :damaged }
    @totals.blocks -= contents.blocks.size
    @totals.tails -= tail_count(contents)
    contents.apply(write, edit freed)
    @totals.blocks += contents.blocks.size
    @totals.tails += tail_count(contents)
    return
  }

  fail :not_a_file
}

fn tail_count(contents: Contents) -> Size {
  if contents.tail.is_empty() { 0 } else { 1 }
}

fn Tree.link(edit self, place: Place, id: NodeId) {
  if edit @nodes[place.folder].body is :folder(entries) { entries[place.name] = id }
  @totals.name_bytes += place.name.size
}

fn Tree.unlink(edit self, place: Place) {
  if edit @nodes[place.folder].body is :folder(entries) { entries.swap_remove(place.name) }
  @totals.name_bytes -= place.name.size
}

// Drops a file's tail, which has been written to its block.
pub fn Tree.drop_tail(edit self, id: NodeId) {
  if edit @nodes.get(id) is some(node) and edit node.body is :file(contents) {
    @totals.tails -= tail_count(contents)
    contents.tail = []
  }
}
