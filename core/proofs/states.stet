// What a table and some records say of each node, for the claim about a compaction. None of this
// runs.
import ../contents { Contents, Shape }
import ./logged { Logged, Spot, numbers, records_in }
import ./rows { Row }

// Where a node is, and for a file, where its bytes are.
pub spec data State { spot: Spot, file: Shape? }

// What some records leave of a node, given what it was before them.
pub spec fn replayed(first: State?, id: Int, all: [Logged]) -> State? {
  last = all.last() else return first
  next_state(replayed(first, id, all[..all.size - 1]), id, last)
}

pub spec fn next_state(before: State?, id: Int, record: Logged) -> State? {
  if record.node != id { return before }
  match record.change {
    :create(spot, kind) => State { spot, file: if kind is :file { Shape {} } else { none } }
    :move(spot) => State { ..try before, spot }
    :remove => none
    :write(write) => {
      state = try before
      State { ..state, file: if state.file is some(file) { file.after(write) } else { none } }
    }
  }
}

pub spec fn all_in(batches: [[u8]]) -> [Logged] { batches.flat_map(batch => records_in(batch)) }

// What the first record about a node does to it.
pub type Use = unused | creates | changes

pub spec fn first_use(all: [Logged], id: Int) -> Use {
  last = all.last() else return :unused
  earlier = first_use(all[..all.size - 1], id)
  if earlier is not :unused or last.node != id { return earlier }
  if last.change is :create(_, _) { :creates } else { :changes }
}

// No two entries have the same id, and none has that of a node which the records begin by creating.
pub spec fn has_distinct_ids(all_rows: [Row], all: [Logged]) -> Bool {
  all_rows.all_distinct(row => row.id)
    and every row in all_rows { first_use(all, row.id) is not :creates }
}

pub spec fn state_in(all_rows: [Row], id: Int) -> State? {
  state_of(try all_rows.first_where(row => row.id == id))
}

pub spec fn state_of(row: Row) -> State {
  file: Shape? = if row.blocks is some(blocks) {
    Shape { size: row.size, blocks: numbers(blocks) }
  } else {
    none
  }

  State { spot: Spot { folder: row.folder, name: row.name }, file }
}

// The rows have the node in this state, and its tail is among those to write. If it has no state,
// they don't have it.
pub spec fn is_stored(expected: State?, id: Int, all_rows: [Row], with_tails: [Contents]) -> Bool {
  state = expected else return every row in all_rows { row.id != id }
  (any row in all_rows { row.id == id and state_of(row) == state.without_tail() })
    and (state.file is not some(file)
      or file.tail.is_empty()
      or any it in with_tails { it.shape() == file })
}

pub spec fn State.without_tail(self) -> State {
  if @file is some(file) { State { ..self, file: Shape { ..file, tail: [] } } } else { self }
}
