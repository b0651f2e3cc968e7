// Splits the operations of a sync into rounds, which are saved one after another.
//
// Pages are written before the commit that refers to them. If one goes in a reused block, and the
// power fails in between, the block's old owner would come back with the wrong bytes. So whatever
// freed the block has to be saved in an earlier round. A sync that reuses nothing has one round.
import ./graph { Graph, Need, OpId }
import ./id_list { is_rising, position }

// Each operation goes as late as it can, so that an interrupted sync has saved as little as it can.
// The ids are in order, and include all the pending operations that they need.
pub fn split(graph: Graph, take ids: List<OpId>) -> List<List<OpId>> {
  if ids.is_empty() { return [] }
  if not ids.any(id => graph.needs.at(id).any(need => need.reason is :reused_blocks)) {
    return [ids]
  }

  leads = find_leads(graph, ids)
  last = leads.max() else 0
  var rounds = List.filled(last + 1, List<OpId>())
  for at, id in ids { rounds[last - leads[at]].push(id) }
  rounds
}

// Returns how many rounds before the last each operation has to be saved.
fn find_leads(graph: Graph, ids: [OpId]) -> List<Size> {
  require every i in 1..ids.size { ids[i - 1] < ids[i] }
  claim result.size == ids.size and every at in 0..ids.size { is_placed(graph, ids, at, result) }

  proof rises_throughout(ids)
  var leads = List.filled(ids.size, Size(0))
  for at, id in reverse ids {
    // An operation's lead is final once the later ones, which are all that can need it, are done.
    invariant leads.size == ids.size
      and every later in at..ids.size { is_placed(graph, ids, later, leads) }

    raise(graph.needs.at(id), leads[at], ids[..at], edit leads[..at])
  }

  leads
}

fn raise(needs: [Need], lead: Size, ids: [OpId], edit leads: [Size]) {
  require ids.size == leads.size
  proved require is_rising(ids)
  claim every at in 0..ids.size { leads[at] >= (old leads)[at] }
  claim every need in needs {
    every at in 0..ids.size {
      if ids[at] == need.on { comes_in_time(need, lead, leads[at]) }
    }
  }

  for need in needs {
    at = position(ids, need.on) else continue
    leads[at] = max(leads[at], lead + Int(need.reason is :reused_blocks))
  }
}

proof fn rises_throughout(ids: [OpId]) {
  require every i in 1..ids.size { ids[i - 1] < ids[i] }
  claim is_rising(ids)

  if ids.size > 1 { rises_throughout(ids[..ids.size - 1]) }
}

spec fn is_placed(graph: Graph, ids: [OpId], at: Int, leads: [Size]) -> Bool {
  needs = graph.needs.get(ids[at]) else return false
  every need in needs {
    every other in 0..ids.size {
      if ids[other] == need.on { comes_in_time(need, leads[at], leads[other]) }
    }
  }
}

spec fn comes_in_time(need: Need, lead: Int, other: Int) -> Bool {
  if need.reason is :reused_blocks { other > lead } else { other >= lead }
}
