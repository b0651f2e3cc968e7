// Makes the next table from the last one and the records that were logged after it.
//
// The entries that change go at the end. Busy files therefore gather there, and the next compaction
// can share all the pages before them, however many other files the volume has.
import cursor
import ./contents { Contents }
import ./disk { Block }
import ./problem { Problem }
import ./records { Link, Record }
import ./table { Entry, Table, Writer }
import ./tree { Body, NodeId }

// A new table, and the files whose tails have to be written to their blocks along with it.
pub type Compaction { pub readonly table: Table, pub readonly with_tails: List<Contents> }
  claim @table.is_sound()

data Node { folder: NodeId, name: Text, body: Body }
type Nodes = Map<NodeId, Node>

// Names aren't looked up here, so a node that a move replaces needs a record that removes it.
pub fn Compaction.of(table: Table, batches: [[u8]]) -> Compaction fails Problem {
  proved require table.is_sound()

  changing = changed_entries(batches)
  (start, rest) = table.reopen_before(changing)
  var out = start, input = cursor.new(rest), nodes = Nodes()
  while not input.is_at_end() {
    invariant out.is_sound()

    // If a folder's entry goes to the end, so do those of everything in it.
    entry = Entry.read(edit input)
    if changing.has(entry.id) or nodes.has(entry.folder) {
      nodes[entry.id] = Node { folder: entry.folder, name: entry.link().name, body: entry.body() }
    } else {
      out.put_entry(entry)
    }
  }

  var freed = List<Block>()
  for batch in batches {
    records.read_own(batch, record => apply(edit nodes, record, edit freed))
  }

  with_tails = put_folders_first(edit out, nodes)
  Compaction { table: out.finish(), with_tails }
}

pub fn Compaction.writes(self) -> Int { @with_tails.size + @table.pages.size + 1 }

// The nodes that the records change, apart from those that they create.
fn changed_entries(batches: [[u8]]) -> Set<NodeId> {
  var seen = Set<NodeId>(), changed = Set<NodeId>()
  for batch in batches {
    records.read_own(batch, record => {
      if seen.add(record.node) and record.change is not :create(_, _) { changed.add(record.node) }
    })
  }

  changed
}

// The records have all been accepted by a tree already.
fn apply(edit nodes: Nodes, record: Record, edit freed: List<Block>) {
  match record.change {
    :create(link, kind) => nodes[record.node] = Node {
      folder: link.folder,
      name: link.name,
      body: Body.empty(kind),
    }
    :move(link) => {
      edit node = nodes[record.node]
      (node.folder, node.name) = (link.folder, link.name)
    }
    :remove => nodes.swap_remove(record.node)
    :write(write) => if edit nodes[record.node].body is :file(contents) {
      contents.apply(write, edit freed)
      freed.clear()
    }
  }
}

// Returns the files that have tails.
fn put_folders_first(edit out: Writer, take nodes: Nodes) -> List<Contents> {
  proved require out.is_sound()
  claim out.is_sound()

  var with_tails = List<Contents>(), lineage = List<(NodeId, Node)>()
  for id in nodes.keys() {
    invariant out.is_sound()

    var at = id
    while nodes.swap_remove(at) is some(node) {
      folder = node.folder
      lineage.push((at, node))
      at = folder
    }

    while lineage.pop() is some((next, node)) {
      invariant out.is_sound()

      out.put_node(next, Link { folder: node.folder, name: node.name }, node.body)
      if take node.body is :file(contents) and not contents.tail.is_empty() {
        with_tails.push(contents)
      }
    }
  }

  with_tails
}
