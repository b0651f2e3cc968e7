// Splits the operations of a sync into rounds, which are saved one after another.
//
// Pages are written before the commit that refers to them. If one goes in a reused block, and the
// power fails in between, the block's old owner would come back with the wrong bytes. So whatever
// freed the block has to be saved in an earlier round. A sync that reuses nothing has one round.
import ./graph { Graph, Need, OpId }

// Each operation goes as late as it can, so that an interrupted sync has saved as little as it can.
pub fn split(graph: Graph, ids: [OpId]) -> List<List<OpId>> {
  leads = find_leads(graph, ids)
  var rounds = List<List<OpId>>()
  for id in ids {
    rounds.grow_to(max(rounds.size, leads[id] + 1), [])
    rounds[leads[id]].push(id)
  }

  rounds.reverse()
  rounds
}

// Returns how many rounds before the last each operation has to be saved.
fn find_leads(graph: Graph, ids: [OpId]) -> Map<OpId, Size> {
  require ids.is_sorted()

  var leads = Map<OpId, Size>()
  for at, id in reverse ids {
    lead = leads.get_or_insert(id, 0)
    raise(graph, graph.needs[id], lead, edit leads)
  }

  leads
}

fn raise(graph: Graph, needs: [Need], lead: Size, edit leads: Map<OpId, Size>) {
  for need in needs {
    if not graph.needs.has(need.on) { continue }
    edit other = leads.get_or_insert(need.on, 0)
    other = max(other, if need.reason is :reused_blocks { lead + 1 } else { lead })
  }
}
