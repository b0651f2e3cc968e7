// A volume's files and folders. Running an operation and replaying it after a crash both come down
// to applying its record here.
import ./contents { Contents, Write }
import ./disk { Block }
import ./problem { Problem }

// Records name files by id and not by path, so a write doesn't depend on the renames before it.
pub type NodeId = Size
pub const root: NodeId = 0

pub type Kind = file | folder
pub data Place { folder: NodeId, name: Text }

// A move replaces whatever is at its destination.
pub type Change = create(Place, Kind) | move(Place) | remove | write(Write)
pub data Record { node: NodeId, change: Change }

pub type Body = file(Contents) | folder(Map<Text, NodeId>)
pub data Node { place: Place, body: Body }

// Running totals, which give a checkpoint's cost without a walk. They leave out the root.
pub data Totals { nodes: Size = 0, name_bytes: Size = 0, blocks: Size = 0, tails: Size = 0 }

pub type Tree {
  pub readonly nodes: Map<NodeId, Node>,
  pub readonly next_id: NodeId = root + 1,
  pub readonly totals: Totals = Totals {},
}

pub fn Tree.new() -> Tree {
  top = Node { place: Place { folder: root, name: "" }, body: :folder(Map()) }
  Tree { nodes: Map.of_pairs([(root, top)]) }
}

pub fn Tree.entries(self, id: NodeId) -> read Map<Text, NodeId> fails Problem {
  node = @nodes.get(id) else fail :missing
  :folder(entries) = node.body else fail :not_a_folder
  entries
}

pub fn Tree.contents(self, id: NodeId) -> read Contents fails Problem {
  node = @nodes.get(id) else fail :missing
  :file(contents) = node.body else fail :not_a_file
  contents
}

pub fn Tree.occupant(self, place: Place) -> NodeId? fails Problem {
  @entries(place.folder).get(place.name)
}

// Returns the node and the folders above it, from the bottom up and without the root.
pub fn Tree.lineage(self, id: NodeId) -> List<NodeId> {
  var found = List<NodeId>(), at = id
  while at != root {
    found.push(at)
    at = @nodes[at].place.folder
  }

  found
}

pub fn Tree.find(self, path: Str) -> NodeId fails Problem {
  if not path.starts_with("/") or path.split('/').any(is_dots) { fail :bad_path }
  var at = root
  for name in path.split('/') {
    if name.is_empty() { continue }
    at = @entries(at).get(name) else fail :missing
  }

  at
}

// Returns the place that a path names, whether or not anything is there.
pub fn Tree.place_of(self, path: Str) -> Place fails Problem {
  if not path.starts_with("/") { fail :bad_path }
  last = path.bytes.find_last_where(byte => byte != '/') else fail :is_root
  start = (path[..=last].find_last('/') else panic("the path begins with a slash")) + 1
  name = path[start..=last]
  if is_dots(name) { fail :bad_path }
  Place { folder: @find(path[..start]), name }
}

fn is_dots(name: Str) -> Bool { name == "." or name == ".." }

// Returns the blocks that the record frees. A record that's refused changes nothing.
pub fn Tree.apply(edit self, record: Record) -> List<Block> fails Problem {
  match record.change {
    :create(place, kind) => {
      @create(record.node, place, kind)
      []
    }
    :move(place) => @move(record.node, place)
    :remove => @remove(record.node)
    :write(write) => @write(record.node, write)
  }
}

fn Tree.create(edit self, id: NodeId, place: Place, kind: Kind) fails Problem {
  if @occupant(place) is not none or @nodes.has(id) { fail :exists }
  after = NodeId.of(id + 1) else fail :damaged
  @nodes[id] = Node { place, body: if kind is :file { :file(Contents {}) } else { :folder(Map()) } }
  @link(place, id)
  @totals.nodes += 1
  @next_id = max(@next_id, after)
}

fn Tree.move(edit self, id: NodeId, place: Place) -> List<Block> fails Problem {
  if id == root { fail :is_root }
  if not @nodes.has(id) { fail :missing }
  occupant = @occupant(place)
  if occupant == id { return [] }
  if @lineage(place.folder).has(id) { fail :into_itself }

  var freed = List<Block>()
  if occupant is some(other) {
    match (@nodes[id].body is :file(_), @nodes[other].body is :file(_)) {
      (true, false) => fail :not_a_file
      (false, true) => fail :not_a_folder
      else => freed = @remove(other)
    }
  }

  vacated = replace(edit @nodes[id].place, place)
  @unlink(vacated)
  @link(place, id)
  freed
}

fn Tree.remove(edit self, id: NodeId) -> List<Block> fails Problem {
  if id == root { fail :is_root }
  if @nodes.get(id)?.body is some(:folder(entries)) and not entries.is_empty() { fail :not_empty }
  Node { place, body } = @nodes.swap_remove(id) else fail :missing
  @unlink(place)
  @totals.nodes -= 1

  :file(contents) = take body else return []
  @totals.blocks -= contents.blocks.size
  @totals.tails -= tail_count(contents)
  contents.blocks
}

fn Tree.write(edit self, id: NodeId, write: Write) -> List<Block> fails Problem {
  edit node = @nodes.get(id) else fail :missing
  if edit node.body is :file(contents) {
    if not contents.accepts(write) { fail :damaged }
    @totals.blocks -= contents.blocks.size
    @totals.tails -= tail_count(contents)
    freed = contents.apply(write)
    @totals.blocks += contents.blocks.size
    @totals.tails += tail_count(contents)
    return freed
  }

  fail :not_a_file
}

fn tail_count(contents: Contents) -> Size {
  if contents.tail.is_empty() { 0 } else { 1 }
}

fn Tree.link(edit self, place: Place, id: NodeId) {
  if edit @nodes[place.folder].body is :folder(entries) { entries[place.name] = id }
  @totals.name_bytes += place.name.size
}

fn Tree.unlink(edit self, place: Place) {
  if edit @nodes[place.folder].body is :folder(entries) { entries.swap_remove(place.name) }
  @totals.name_bytes -= place.name.size
}

// Drops the tails that have been written to their blocks.
pub fn Tree.drop_tails(edit self, is_written: fn(NodeId) -> Bool) {
  for id, edit node in @nodes {
    if edit node.body is :file(contents) and not contents.tail.is_empty() and is_written(id) {
      contents.tail = []
      @totals.tails -= 1
    }
  }
}

pub fn Tree.set_contents(edit self, id: NodeId, take contents: Contents) {
  :file(before) = @nodes[id].body else panic("it's a file")
  @totals.blocks += contents.blocks.size - before.blocks.size
  @totals.tails += min(contents.tail.size, 1) - min(before.tail.size, 1)
  @nodes[id].body = :file(contents)
}
