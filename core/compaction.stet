// Makes the next table from the last one and the records that were logged after it.
//
// The entries that change go at the end. Busy files therefore gather there, and the next compaction
// can share all the pages before them, however many other files the volume has.
import cursor
import ./contents { Contents }
import ./problem { Problem }
import ./table { Entry, Table, Writer }
import ./tree { Node, NodeId, Record }

// A new table, and the files whose tails have to be written to their blocks along with it.
pub data Compaction { table: Table, with_tails: List<Contents> }

type Nodes = Map<NodeId, Node>

// Names aren't looked up here, so a node that a move replaces needs a record that removes it.
pub fn Compaction.of(table: Table, batches: [[Record]]) -> Compaction fails Problem {
  changing = changed_entries(batches)
  (start, rest) = table.reopen_before(changing)
  var out = start, input = cursor.new(rest), nodes = Nodes()
  while not input.is_at_end() {
    // If a folder's entry goes to the end, so do those of everything in it.
    entry = Entry.read(edit input)
    if changing.has(entry.id) or nodes.has(entry.folder) {
      nodes[entry.id] = entry.node()
    } else {
      out.put_entry(entry)
    }
  }

  for records in batches {
    for record in records { apply(edit nodes, record) }
  }

  with_tails = put_folders_first(edit out, nodes)
  Compaction { table: out.finish(), with_tails }
}

pub fn Compaction.writes(self) -> Int { @with_tails.size + @table.pages.size + 1 }

// The nodes that the records change, apart from those that they create.
fn changed_entries(batches: [[Record]]) -> Set<NodeId> {
  var seen = Set<NodeId>(), changed = Set<NodeId>()
  for records in batches {
    for record in records {
      if seen.add(record.node) and record.change is not :create(_, _) { changed.add(record.node) }
    }
  }

  changed
}

// The records have all been accepted by a tree already.
fn apply(edit nodes: Nodes, record: Record) {
  match record.change {
    :create(place, kind) => nodes[record.node] = Node.new(place, kind)
    :move(place) => nodes[record.node].place = place
    :remove => nodes.swap_remove(record.node)
    :write(write) => if edit nodes[record.node].body is :file(contents) {
      _ = contents.apply(write)
    }
  }
}

// Returns the files that have tails.
fn put_folders_first(edit out: Writer, take nodes: Nodes) -> List<Contents> {
  var with_tails = List<Contents>(), lineage = List<(NodeId, Node)>()
  for id in nodes.keys() {
    var at = id
    while nodes.swap_remove(at) is some(node) {
      folder = node.place.folder
      lineage.push((at, node))
      at = folder
    }

    while lineage.pop() is some((next, node)) {
      out.put_node(next, node)
      if take node.body is :file(contents) and not contents.tail.is_empty() {
        with_tails.push(contents)
      }
    }
  }

  with_tails
}
