// Makes the next table from the last one and the records that were logged after it.
//
// The entries that change go at the end. Busy files therefore gather there, and the next compaction
// can share all the pages before them, however many other files the volume has.
part proofs/compaction

import cursor
import ./contents { Contents, Shape }
import ./cost { table_cost }
import ./disk { Block }
import ./problem { Problem }
import ./proofs/logged { Logged, Spot, records_in }
import ./proofs/rows { Row, row_of, rows_in }
import ./proofs/states {
  State, all_in, first_use, has_distinct_ids, is_stored, next_state, replayed, state_in, state_of,
}
import ./records { Link, Record }
import ./table { Entry, Table, Writer }
import ./tree { Body, NodeId }

// A new table, and the files whose tails have to be written to their blocks along with it.
pub type Compaction { pub readonly table: Table, pub readonly with_tails: List<Contents> }
  claim @table.is_sound()

data Node { folder: NodeId, name: Text, body: Body }
type Nodes = Map<NodeId, Node>

// Names aren't looked up here, so a node that a move replaces needs a record that removes it.
pub fn Compaction.of(table: Table, batches: [[u8]]) -> Compaction fails Problem {
  proved require table.is_sound()
  spec all = all_in(batches)

  // Each node has one entry, which says what the records leave of it. Its tail is written too.
  claim if succeeds and has_distinct_ids(table.rows(), all) {
    result.table.rows().all_distinct(row => row.id) and every id: NodeId {
      is_stored(
        replayed(state_in(table.rows(), id), id, all),
        id,
        result.table.rows(),
        result.with_tails,
      )
    }
  }

  var (out, nodes) = take_out(table, changed_entries(batches))
  spec kept = out.rows()
  spec first = nodes
  apply_all(edit nodes, batches)
  spec last = nodes
  with_tails = put_folders_first(edit out, nodes)
  proof if has_distinct_ids(table.rows(), all) {
    nothing_is_lost(table.rows(), all, kept, first, last, out.rows(), with_tails)
  }

  Compaction { table: out.finish(), with_tails }
}

pub fn Compaction.writes(self) -> Int { table_cost(@table.size, @with_tails.size) }

// The nodes that the records change, apart from those that they create.
fn changed_entries(batches: [[u8]]) -> Set<NodeId> {
  claim every id: NodeId {
    result.has(id) == (first_use(all_in(batches), id) is :changes)
  }

  var seen = Set<NodeId>(), changed = Set<NodeId>(), blocks = List<Block>()
  spec var done: [Logged] = []
  for at, batch in batches {
    invariant done == all_in(batches[..at]) and are_uses(done, seen, changed)

    var input = cursor.new(batch)
    while not input.is_at_end() {
      invariant done + records_in(input.rest) == all_in(batches[..=at])
        and are_uses(done, seen, changed)

      records.read_next_own(edit input, edit blocks, record => {
        if seen.add(record.node) and record.change is not :create(_, _) { changed.add(record.node) }
        spec done = done + [Logged.of(record)]
      })
    }
  }

  changed
}

// Returns a writer with the entries that stay where they are, and the nodes of the rest.
fn take_out(table: Table, changing: Set<NodeId>) -> (Writer, Nodes) fails Problem {
  proved require table.is_sound()
  claim if succeeds { result.0.is_sound() }
  claim if succeeds and table.rows().all_distinct(row => row.id) {
    is_shared_out(table.rows(), result.0.rows(), result.1) and every row in result.0.rows() {
      every id in changing { row.id != id }
    }
  }

  (start, rest) = table.reopen_before(changing)
  var out = start, input = cursor.new(rest), nodes = Nodes()
  spec var done = out.rows()
  while not input.is_at_end() {
    invariant out.is_sound() and done + rows_in(input.rest) == table.rows()
    invariant if table.rows().all_distinct(row => row.id) {
      is_shared_out(done, out.rows(), nodes) and every row in out.rows() {
        every id in changing { row.id != id }
      }
    }

    // If a folder's entry goes to the end, so do those of everything in it.
    entry = Entry.read(edit input)
    prove if table.rows().all_distinct(row => row.id) {
      every i, row in done { table.rows()[i] == row and row.id != entry.id }
    } by {
      prove table.rows()[done.size] == row_of(entry.bytes)
    }

    if changing.has(entry.id) or nodes.has(entry.folder) {
      nodes[entry.id] = Node { folder: entry.folder, name: entry.link().name, body: entry.body() }
    } else {
      out.put_entry(entry)
    }

    spec done = done + [row_of(entry.bytes)]
  }

  (out, nodes)
}

fn apply_all(edit nodes: Nodes, batches: [[u8]]) {
  claim follows(nodes, old nodes, all_in(batches))

  var blocks = List<Block>(), freed = List<Block>()
  spec var done: [Logged] = []
  for at, batch in batches {
    invariant done == all_in(batches[..at]) and follows(nodes, old nodes, done)

    var input = cursor.new(batch)
    while not input.is_at_end() {
      invariant done + records_in(input.rest) == all_in(batches[..=at])
        and follows(nodes, old nodes, done)

      records.read_next_own(edit input, edit blocks, record => {
        apply(edit nodes, record, edit freed)
        spec done = done + [Logged.of(record)]
      })
    }
  }
}

// The records have all been accepted by a tree already.
fn apply(edit nodes: Nodes, record: Record, edit freed: List<Block>) {
  claim every id: NodeId {
    state_at(nodes, id) == next_state(state_at(old nodes, id), id, Logged.of(record))
  }

  match record.change {
    :create(link, kind) => nodes[record.node] = Node {
      folder: link.folder,
      name: link.name,
      body: Body.empty(kind),
    }
    :move(link) => {
      edit node = nodes[record.node]
      (node.folder, node.name) = (link.folder, link.name)
    }
    :remove => nodes.swap_remove(record.node)
    :write(write) => if edit nodes[record.node].body is :file(contents) {
      contents.apply(write, edit freed)
      freed.clear()
    } else {
      panic("only a file is written")
    }
  }
}

// Returns the files that have tails.
fn put_folders_first(edit out: Writer, take nodes: Nodes) -> List<Contents> {
  proved require out.is_sound()
  spec first = (old out).rows()
  claim out.is_sound() and are_added(first, out.rows(), result, old nodes, [], Nodes())

  var with_tails = List<Contents>(), lineage = List<(NodeId, Node)>()
  ids = nodes.keys()
  for done, id in ids {
    invariant out.is_sound()
      and lineage.is_empty()
      and are_added(first, out.rows(), with_tails, old nodes, lineage, nodes)
    invariant every earlier in ids[..done] { not nodes.has(earlier) }

    var at = id
    while nodes.swap_remove(at) is some(node) {
      invariant are_added(first, out.rows(), with_tails, old nodes, lineage, nodes)
      invariant (at == id or not nodes.has(id))
        and every earlier in ids[..done] { not nodes.has(earlier) }

      folder = node.folder
      lineage.push((at, node))
      at = folder
    }

    while lineage.pop() is some((next, node)) {
      invariant out.is_sound()
        and are_added(first, out.rows(), with_tails, old nodes, lineage, nodes)

      out.put_node(next, Link { folder: node.folder, name: node.name }, node.body)
      if take node.body is :file(contents) and not contents.tail.is_empty() {
        with_tails.push(contents)
      }
    }
  }

  with_tails
}
