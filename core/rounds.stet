// Splits the operations of a sync into rounds, which are saved one after another.
//
// Pages are written before the commit that refers to them. If one goes in a reused block, and the
// power fails in between, the block's old owner would come back with the wrong bytes. So whatever
// freed the block has to be saved in an earlier round. A sync that reuses nothing has one round.
import ./graph { Graph, Need, OpId }
import ./id_list { is_rising, position }

// Each operation goes as late as it can, so that an interrupted sync has saved as little as it can.
pub fn split(graph: Graph, take ids: List<OpId>) -> List<List<OpId>> {
  proved require is_rising(ids) and graph.is_closed(ids)
  claim is_split_of(result, old ids)
  claim is_in_time(graph, result)
  claim is_never_early(graph, result)

  if ids.is_empty() { return [] }
  if not ids.any(id => graph.needs.at(id).any(need => need.reason is :reused_blocks)) {
    return [ids]
  }

  leads = find_leads(graph, ids)
  last = leads.max() else 0
  rounds = deal(ids, leads, last)
  proof leads_carry_over(graph, ids, leads, rounds)
  rounds
}

// For a step, which can't let any operation go before an older one. A round begins at each of the
// starts, and wherever else one has to.
pub fn split_in_order(graph: Graph, ids: [OpId], starts: [OpId]) -> List<List<OpId>> {
  proved require is_rising(ids) and graph.is_closed(ids)
  claim is_split_of(result, ids)
  claim is_in_time(graph, result)
  claim result.flat_map(round => round) == ids

  var rounds = List<List<OpId>>(), start: Size = 0
  while start < ids.size {
    invariant start <= ids.size and rounds.flat_map(round => round) == ids[..start]
    invariant is_split_of(rounds, ids[..start]) and is_in_time(graph, rounds)

    var end = start + 1
    while end < ids.size
        and position(starts, ids[end]) is none
        and not reuses_since(graph, ids[end], ids[start]) {
      invariant start < end <= ids.size
      invariant every at in start + 1..end { not reuses_since(graph, ids[at], ids[start]) }

      end += 1
    }

    rounds.push(ids[start..end])
    start = end
  }

  rounds
}

// Whether the operation reuses blocks that were freed by a pending one from `first` on.
pub fn reuses_since(graph: Graph, id: OpId, first: OpId) -> Bool {
  graph.needs.at(id).any(need => {
    need.on >= first and need.reason is :reused_blocks and graph.needs.has(need.on)
  })
}

// Each id is in just one round, and the rounds have nothing else.
pub spec fn is_split_of(rounds: [List<OpId>], ids: [OpId]) -> Bool {
  are_apart(rounds) and every id: OpId {
    ids.has(id) == any round in rounds { round.has(id) }
  }
}

// Each round is in order, and no id comes twice.
pub spec fn are_apart(rounds: [List<OpId>]) -> Bool {
  every at, round in rounds {
    is_rising(round) and every id in round { not is_before(rounds, id, at) }
  }
}

// Each pending operation that another needs is in that one's round or an earlier one. If it freed
// the other's blocks, it's in an earlier one.
pub spec fn is_in_time(graph: Graph, rounds: [List<OpId>]) -> Bool {
  every at, round in rounds {
    every id in round {
      graph.needs.has(id) and every need in graph.needs.at(id) {
        if graph.needs.has(need.on) { is_before(rounds, need.on, at + 1 - gap(need)) }
      }
    }
  }
}

// Nothing that these operations need is left behind, and the blocks that they reuse are free on the
// disk, since what freed them has been saved.
pub spec fn can_go_next(graph: Graph, ids: [OpId]) -> Bool {
  graph.is_closed(ids) and every id in ids {
    every need in graph.needs.at(id) { gap(need) == 0 or not graph.needs.has(need.on) }
  }
}

pub spec fn is_before(rounds: [List<OpId>], id: OpId, end: Int) -> Bool {
  any at, round in rounds { at < end and round.has(id) }
}

// An operation is only before the last round if another needs it to be just there.
spec fn is_never_early(graph: Graph, rounds: [List<OpId>]) -> Bool {
  every at in 0..rounds.size - 1 {
    every id in rounds[at] {
      any later, round in rounds {
        any other in round { needs_with_gap(graph, other, id, later - at) }
      }
    }
  }
}

spec fn needs_with_gap(graph: Graph, id: OpId, on: OpId, rounds: Int) -> Bool {
  graph.needs.get(id) is some(needs) and any need in needs { need.on == on and gap(need) == rounds }
}

// How many rounds there have to be from the operation that's needed to the one that needs it.
pub spec fn gap(need: Need) -> Int {
  if need.reason is :reused_blocks { 1 } else { 0 }
}

inline fn deal(ids: [OpId], leads: [Size], last: Size) -> List<List<OpId>> {
  proved require is_rising(ids) and leads.size == ids.size and every lead in leads { lead <= last }
  claim result.size == last + 1 and is_dealt(result, ids, leads)

  var rounds = List.filled(last + 1, List<OpId>())
  for at, id in ids { rounds[last - leads[at]].push(id) }
  rounds
}

// The rounds have just the ids, each as far from the last round as its lead says.
spec fn is_dealt(rounds: [List<OpId>], ids: [OpId], leads: [Size]) -> Bool {
  ids.size == leads.size
    and (every at in 0..ids.size {
      leads[at] < rounds.size and rounds[rounds.size - 1 - leads[at]].has(ids[at])
    })
    and every r, round in rounds {
      is_rising(round) and every id in round {
        any at in 0..ids.size { ids[at] == id and leads[at] == rounds.size - 1 - r }
      }
    }
}

proof fn leads_carry_over(graph: Graph, ids: [OpId], leads: [Size], rounds: [List<OpId>]) {
  require is_rising(ids), is_dealt(rounds, ids, leads)
  require every at in 0..ids.size { is_placed(graph, ids, at, leads) }
  require every at in 0..ids.size { has_reason(graph, ids, at, leads, 0) }
  claim is_split_of(rounds, ids)
  claim is_in_time(graph, rounds)
  claim is_never_early(graph, rounds)
}

// Returns how many rounds before the last each operation has to be saved.
fn find_leads(graph: Graph, ids: [OpId]) -> List<Size> {
  require every i in 1..ids.size { ids[i - 1] < ids[i] }
  proved require is_rising(ids) and graph.is_closed(ids)
  claim result.size == ids.size and every at in 0..ids.size { is_placed(graph, ids, at, result) }
  claim every at in 0..ids.size { has_reason(graph, ids, at, result, 0) }

  var leads = List.filled(ids.size, Size(0))
  for at, id in reverse ids {
    // An operation's lead is final once the later ones, which are all that can need it, are done.
    invariant leads.size == ids.size
      and every later in at..ids.size { is_placed(graph, ids, later, leads) }
    invariant every each in 0..ids.size { has_reason(graph, ids, each, leads, at) }

    raise(graph.needs.at(id), leads[at], ids[..at], edit leads[..at])
  }

  leads
}

fn raise(needs: [Need], lead: Size, ids: [OpId], edit leads: [Size]) {
  require ids.size == leads.size
  proved require is_rising(ids)
  claim every need in needs {
    every at in 0..ids.size {
      if ids[at] == need.on { leads[at] >= lead + gap(need) }
    }
  }

  // Only an operation that's needed is moved earlier, and no further than it has to be.
  claim every at in 0..ids.size {
    leads[at] == (old leads)[at]
      or (leads[at] > (old leads)[at]
        and any need in needs { need.on == ids[at] and leads[at] == lead + gap(need) })
  }

  for need in needs {
    at = position(ids, need.on) else continue
    leads[at] = max(leads[at], lead + Int(need.reason is :reused_blocks))
  }
}

// Each pending operation that this one needs is among the ids, and far enough ahead of it.
spec fn is_placed(graph: Graph, ids: [OpId], at: Int, leads: [Size]) -> Bool {
  needs = graph.needs.get(ids[at]) else return false
  every need in needs {
    (ids.has(need.on) or not graph.needs.has(need.on)) and every other in 0..ids.size {
      if ids[other] == need.on { leads[other] >= leads[at] + gap(need) }
    }
  }
}

// An operation has no lead, or just the one that a need of some operation from `first` on asks for.
spec fn has_reason(graph: Graph, ids: [OpId], at: Int, leads: [Size], first: Int) -> Bool {
  leads[at] == 0 or any other in first..ids.size {
    needs_with_gap(graph, ids[other], ids[at], leads[at] - leads[other])
  }
}
