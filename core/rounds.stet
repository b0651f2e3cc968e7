// Splits the operations of a sync into rounds, which are saved one after another.
//
// Pages are written before the commit that refers to them. If one goes in a reused block, and the
// power fails in between, the block's old owner would come back with the wrong bytes. So whatever
// freed the block has to be saved in an earlier round. A sync that reuses nothing has one round.
import ./graph { Graph, Need, OpId }

// Each operation goes as late as it can, so that an interrupted sync has saved as little as it can.
pub fn split(graph: Graph, ids: [OpId]) -> List<List<OpId>> {
  if ids.is_empty() { return [] }
  if not ids.any(id => graph.needs.at(id).any(need => need.reason is :reused_blocks)) {
    return [ids]
  }

  leads = find_leads(graph, ids)
  var rounds = List<List<OpId>>()
  for id in ids {
    rounds.grow_to(max(rounds.size, leads[id] + 1), [])
    rounds[leads[id]].push(id)
  }

  rounds.reverse()
  rounds
}

// Returns how many rounds before the last each operation has to be saved.
fn find_leads(graph: Graph, ids: [OpId]) -> Map<OpId, Size> {
  require ids.is_sorted()
  tested claim every id in ids { is_placed(graph, id, result) }

  var leads = Map<OpId, Size>()
  for at, id in reverse ids {
    invariant every i in at..ids.size { is_placed(graph, ids[i], leads) }

    lead = leads.get_or_insert(id, 0)
    raise(graph, graph.needs.at(id), lead, edit leads)
  }

  leads
}

fn raise(graph: Graph, needs: [Need], lead: Size, edit leads: Map<OpId, Size>) {
  tested claim every need in needs { comes_in_time(graph, need, lead, leads) }
  tested claim every id, before in old leads {
    leads.get(id) is some(now)
      and (now == before or (now > before and needs.any(need => need.on == id)))
  }

  for need in needs {
    if not graph.needs.has(need.on) { continue }
    edit other = leads.get_or_insert(need.on, 0)
    other = max(other, if need.reason is :reused_blocks { lead + 1 } else { lead })
  }
}

spec fn is_placed(graph: Graph, id: OpId, leads: Map<OpId, Size>) -> Bool {
  leads.has(id)
    and graph.needs.has(id)
    and every need in graph.needs.at(id) { comes_in_time(graph, need, leads[id], leads) }
}

spec fn comes_in_time(graph: Graph, need: Need, lead: Int, leads: Map<OpId, Size>) -> Bool {
  if not graph.needs.has(need.on) { return true }
  other = leads.get(need.on) else return false
  if need.reason is :reused_blocks { other > lead } else { other >= lead }
}
