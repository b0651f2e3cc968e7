// Gathers the records of a round.
//
// A run of writes at the end of one file becomes one record, in the place of the first. A round is
// saved whole, so a record also leaves out its tail if a later one replaces or removes that page.
import ./contents { Merged, Write }
import ./disk { block_size }
import ./graph { OpId }
import ./live { Live }
import ./pending { Facts, Pending }
import ./records { Record, with_write }
import ./tree { NodeId }

// A round's records, and one more for each node that they replace. A plan can have a million
// rounds, so the tails that their records were kept without aren't filled in until they're needed.
pub data Batch { records: List<u8> = [], removals: List<u8> = [], gaps: List<Gap> = [] }

// The first bytes of the operation's tail belong at this place in the records.
pub data Gap { at: Size, op: OpId, size: Size }

// The round's last operation to replace a file's tail, and the place of its record among the rest.
data Replacer { at: Size, op: OpId, omits_tail: Bool }

pub fn Batch.of(pending: Pending, ops: [OpId]) -> Batch {
  var kept = List<[u8]>(), open_runs = Map<NodeId, Size>(), runs = Map<Size, Merged>()
  var batch = Batch {}, replacers = Map<NodeId, Replacer>()
  for id in ops {
    op = pending.ops.at(id)
    record = pending.record(op)
    put_removal(edit batch.removals, op.facts)
    var at = kept.size
    if op.facts.growth.reaches_last_page {
      at = open_runs.get_or_insert(records.node_of(record), at)
    } else if op.facts.verb is :write and not open_runs.is_empty() {
      open_runs.swap_remove(records.node_of(record))
    }

    if op.facts.replaces_tail() {
      replacers[pending.file_changed_by(op)] = Replacer {
        at,
        op: id,
        omits_tail: op.facts.omits_tail(),
      }
    }

    if at == kept.size {
      kept.push(record)
    } else {
      if not runs.has(at) {
        with_write(kept[at], write => { runs[at] = Merged.of(write) })
      }

      with_write(record, write => runs[at].absorb(write))
    }
  }

  for at, record in kept {
    last = if replacers.is_empty() { none } else { replacers.get(records.node_of(record)) }
    if runs.get(at) is some(run) {
      batch.put_write(records.node_of(record), run.write(), at, last)
    } else if last is not none and records.is_write(record) {
      with_write(record, write => batch.put_write(records.node_of(record), write, at, last))
    } else {
      batch.records.extend(record)
    }
  }

  batch
}

fn Batch.put_write(edit self, node: NodeId, write: Write, at: Size, last: Replacer?) {
  if last is some(replacer) and replacer.at == at and replacer.omits_tail {
    tail_size = write.size % block_size
    records.put_until_tail(edit @records, node, write, tail_size)
    @gaps.push(Gap { at: @records.size, op: replacer.op, size: tail_size - write.tail.size })
    @records.extend(write.tail)
    return
  }

  needed = if at < (last?.at else 0) { write.without_tail() } else { write }
  records.put(edit @records, Record { node, change: :write(needed) })
}

pub fn Batch.size(self) -> Size { @records.size + @gaps.sum(gap => gap.size) }

// The records, with their gaps filled in.
pub fn Batch.filled(self, live: Live) -> List<u8> {
  var out = List<u8>()
  @put_filled(edit out, live)
  out
}

// Puts those and then the removals, as a compaction takes them.
pub fn Batch.put_all(self, edit out: List<u8>, live: Live) {
  @put_filled(edit out, live)
  out.extend(@removals)
}

fn Batch.put_filled(self, edit out: List<u8>, live: Live) {
  var done: Size = 0
  for gap in @gaps {
    out.extend(@records[done..gap.at])
    op = live.pending.ops.at(gap.op)
    out.extend(live.tail_versions.omitted_by(gap.op, op, live.pending, live.tree)[..gap.size])
    done = gap.at
  }

  out.extend(@records[done..])
}

// The whole record of one write, which was kept without its tail.
pub fn record_with_tail(live: Live, id: OpId) -> List<u8> {
  op = live.pending.ops.at(id)
  tail = live.tail_versions.omitted_by(id, op, live.pending, live.tree)
  var out = List<u8>()
  with_write(live.pending.record(op), write => {
    records.put(edit out, Record {
      node: live.pending.node_of(op),
      change: :write(Write { ..write, tail }),
    })
  })

  out
}

pub fn put_removal(edit out: List<u8>, facts: Facts) {
  if facts.replaced is some(node) { records.put(edit out, Record { node, change: :remove }) }
}
