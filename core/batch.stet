// Gathers the records of a round.
//
// A run of writes at the end of one file becomes one record, in the place of the first. A round is
// saved whole, so a record also leaves out its tail if a later one replaces or removes that page.
import ./contents { Merged, Write }
import ./graph { OpId }
import ./pending { Facts, Pending }
import ./records { Record, with_write }
import ./tree { NodeId }

// A round's records, and one more for each node that they replace.
pub data Batch { records: List<u8> = [], removals: List<u8> = [] }

pub fn Batch.of(pending: Pending, ops: [OpId]) -> Batch {
  var kept = List<[u8]>(), open_runs = Map<NodeId, Size>(), runs = Map<Size, Merged>()
  var batch = Batch {}, replaced_at = Map<NodeId, Size>()
  for id in ops {
    op = pending.ops.at(id)
    record = pending.record(op)
    put_removal(edit batch.removals, op.facts)
    var at = kept.size
    if op.facts.reaches_last_page {
      at = open_runs.get_or_insert(records.node_of(record), at)
    } else if op.facts.verb is :write and not open_runs.is_empty() {
      open_runs.swap_remove(records.node_of(record))
    }

    if op.facts.replaces_tail { replaced_at[pending.file_changed_by(op)] = at }
    if at == kept.size {
      kept.push(record)
    } else {
      if not runs.has(at) {
        with_write(kept[at], write => { runs[at] = Merged.of(write) })
      }

      with_write(record, write => runs[at].absorb(write))
    }
  }

  for at, record in kept {
    is_replaced =
      not replaced_at.is_empty() and at < (replaced_at.get(records.node_of(record)) else 0)
    if runs.get(at) is some(run) {
      batch.put_write(record, if is_replaced { run.write().without_tail() } else { run.write() })
    } else if is_replaced and records.is_write(record) {
      with_write(record, write => batch.put_write(record, write.without_tail()))
    } else {
      batch.records.extend(record)
    }
  }

  batch
}

fn Batch.put_write(edit self, in_place_of: [u8], write: Write) {
  records.put(edit @records, Record { node: records.node_of(in_place_of), change: :write(write) })
}

pub fn put_removal(edit out: List<u8>, facts: Facts) {
  if facts.replaced is some(node) { records.put(edit out, Record { node, change: :remove }) }
}
