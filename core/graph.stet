// Which pending operations depend on which. It knows nothing else about them.
import ./id_list { IdList, is_rising }

// Operations are numbered from 1, in the order they were made since the volume was mounted.
pub type OpId = Size

// Why an operation has to be saved. Each explanation finishes "A needs B, as B …".
pub table Reason   | explanation: Str {
  contents         | "made or changed the file"
  name             | "gave it its name"
  parent_folder    | "made or moved a folder above it"
  vacated_name     | "vacated its name"
  replaced         | "made, moved or changed what it replaces"
  folder_entry     | "changed what's in the folder"
  reused_blocks    | "freed blocks that it reuses"
  reused_name_room | "freed room for names that it reuses"
}

pub data Need { on: OpId, reason: Reason }

pub spec fn is_on(needs: [Need], id: Int) -> Bool {
  any need in needs { need.on == id }
}

// What pulled an operation in: another one, or with none, the sync itself.
pub data Cause { needed_by: OpId?, reason: Reason }
pub type Causes = Map<OpId, Cause>

// An operation leaves the graph when it's saved or discarded. A need for it may stay, and then
// counts as met.
pub type Graph {
  pub readonly needs: IdList<List<Need>> = IdList.new(),
  pub readonly next_id: OpId = 1,
}
  // An operation only needs earlier ones, so there are no cycles.
  claim every id: OpId {
    if @needs.get(id) is some(needs) {
      id < @next_id and every need in needs { need.on < id }
    }
  }

pub fn Graph.new() -> Graph { Graph {} }

pub inline fn Graph.add(edit self, take needs: List<Need>) -> OpId {
  require every need in needs { need.on < @next_id }
  claim result == old @next_id and @has_added(old self) and @needs.get(result) == some(old needs)

  id = @next_id
  @needs.push(id, needs)
  @next_id += 1
  id
}

pub fn Graph.add_need(edit self, id: OpId, need: Need) {
  require need.on < id

  @needs.at(id).push(need)
}

// For a write, this is the operation that last wrote or made its file, if that was pending then.
pub fn Graph.previous_write(self, id: OpId) -> OpId? {
  need = try @needs.get(id)?.first()
  if need.reason is :contents { need.on } else { none }
}

pub fn Graph.remove(edit self, id: OpId) { @needs.remove(id) }
pub fn Graph.clear(edit self) { @needs = IdList.new() }

pub fn Graph.tidy(edit self) {
  claim every id: OpId { identical(@needs.get(id), (old @needs).get(id)) }

  @needs.tidy()
}

// The operation is pending, and is wanted, or is needed by another of which that's true.
pub spec fn Graph.is_needed(self, wanted: [Need], id: Int) -> Bool {
  decreases @next_id - id

  0 <= id < @next_id
    and @needs.has(id)
    and (wanted.any(need => need.on == id) or any later in id + 1..@next_id {
      @is_needed(wanted, later)
        and @needs.get(later) is some(needs)
        and needs.any(need => need.on == id)
    })
}

// Returns the operations that are needed, from the earliest, and the cause of each.
pub fn Graph.needed(self, wanted: [Need]) -> (List<OpId>, List<Cause>) {
  claim every id: OpId { result.0.has(id) == @is_needed(wanted, id) }
  claim is_rising(result.0) and @is_closed(result.0)

  causes = @closure(wanted)
  prove every id: OpId { causes.has(id) == @is_needed(wanted, id) } by {
    closure_is_what_is_needed(self, wanted, causes, id)
  }

  in_order(causes)
}

// Returns the pending operations that are wanted, directly or through others.
fn Graph.closure(self, wanted: [Need]) -> Causes {
  claim @is_met(wanted, result)
  claim every id, _ in result { @needs.has(id) and @is_met(@needs.at(id), result) }
  claim every id, cause in result { @is_true_cause(id, cause, wanted, result) }

  var found = Causes(), waiting = List<OpId>()
  @pull(wanted, none, edit found, edit waiting)
  while waiting.pop() is some(next) {
    invariant @is_met(wanted, found)
    invariant every id in waiting { found.has(id) }
    invariant every id, _ in found {
      @needs.has(id) and (waiting.has(id) or @is_met(@needs.at(id), found))
    }

    invariant every id, cause in found { @is_true_cause(id, cause, wanted, found) }

    spec before = found
    @pull(@needs.at(next), next, edit found, edit waiting)
    prove every id, _ in before { found.has(id) }
    prove every id, _ in before {
      if @is_met(@needs.at(id), before) { @is_met(@needs.at(id), found) }
    }

    prove every id, cause in before { @is_true_cause(id, cause, wanted, found) }
  }

  found
}

// Returns the operations from the earliest, and the cause of each.
fn in_order(take causes: Causes) -> (List<OpId>, List<Cause>) {
  claim is_rising(result.0) and every id: OpId { result.0.has(id) == (old causes).has(id) }
  claim result.1.size == result.0.size
    and every at, id in result.0 { (old causes).get(id) == result.1[at] }

  var all = causes.into_list()
  all.reverse()  // They were mostly found from the latest, so this leaves little to sort.
  all.sort_by(((id, _)) => id)
  (all.map(((id, _)) => id), all.map(((_, cause)) => cause))
}

// If the closure would have just one operation, returns the need that pulls it in. That's true of
// most syncs.
pub inline fn Graph.only_need(self, wanted: [Need]) -> Need? {
  claim if result is some(only) {
    wanted.has(only) and @needs.has(only.on) and every need in wanted { need.on == only.on }
  }

  claim if result is some(only) {
    every need in @needs.at(only.on) { not @needs.has(need.on) }
  }

  claim if result is some(only) {
    every id: OpId { @is_needed(wanted, id) == (id == only.on) }
  }

  only = try wanted.first()
  if wanted.any(need => need.on != only.on) { return none }
  if (try @needs.get(only.on)).any(need => @needs.has(need.on)) { return none }
  prove every id: OpId { @is_needed(wanted, id) == (id == only.on) } by {
    one_is_needed(self, wanted, only.on, id)
  }

  only
}

fn Graph.pull(self, needs: [Need], needed_by: OpId?, edit found: Causes, edit waiting: List<OpId>) {
  claim @is_met(needs, found)
  claim every id, cause in old found { found.get(id) == cause }
  claim every id in old waiting { waiting.has(id) }
  claim every id in waiting { (old waiting).has(id) or found.has(id) }
  claim every id, cause in found {
    (old found).has(id)
      or (@needs.has(id)
        and waiting.has(id)
        and cause.needed_by == needed_by
        and needs.has(Need { on: id, reason: cause.reason }))
  }

  for need in needs {
    if @needs.has(need.on) and not found.has(need.on) {
      found[need.on] = Cause { needed_by, reason: need.reason }
      waiting.push(need.on)
    }
  }
}

// The operations are all pending, and include every pending one that any of them needs.
pub spec fn Graph.is_closed(self, ids: [OpId]) -> Bool {
  every id in ids { @needs.has(id) and @is_covered(@needs.at(id), ids) }
}

// One operation has been added, and nothing else has changed.
pub spec fn Graph.has_added(self, before: Graph) -> Bool {
  @next_id == before.next_id + 1 and every id: OpId {
    id == before.next_id or identical(@needs.get(id), before.needs.get(id))
  }
}

// These operations have left the graph, and nothing else in it has changed.
pub spec fn Graph.is_left_of(self, before: Graph, ids: [OpId]) -> Bool {
  every id: OpId {
    if ids.has(id) { not @needs.has(id) } else { identical(@needs.get(id), before.needs.get(id)) }
  }
}

pub spec fn Graph.is_covered(self, needs: [Need], ids: [OpId]) -> Bool {
  every need in needs { ids.has(need.on) or not @needs.has(need.on) }
}

spec fn Graph.is_met(self, needs: [Need], chosen: Causes) -> Bool {
  every need in needs { chosen.has(need.on) or not @needs.has(need.on) }
}

spec fn Graph.is_true_cause(self, id: OpId, cause: Cause, wanted: [Need], chosen: Causes) -> Bool {
  need = Need { on: id, reason: cause.reason }
  other = cause.needed_by else return wanted.has(need)
  chosen.has(other) and @needs.has(other) and @needs.at(other).has(need)
}

proof fn closure_is_what_is_needed(graph: Graph, wanted: [Need], chosen: Causes, id: OpId) {
  require graph.is_met(wanted, chosen)
  require every each, cause in chosen {
    graph.needs.has(each)
      and graph.is_met(graph.needs.at(each), chosen)
      and graph.is_true_cause(each, cause, wanted, chosen)
  }

  claim chosen.has(id) == graph.is_needed(wanted, id)
  decreases graph.next_id - id

  prove every later in id + 1..graph.next_id {
    chosen.has(later) == graph.is_needed(wanted, later)
  } by {
    closure_is_what_is_needed(graph, wanted, chosen, later)
  }
}

proof fn one_is_needed(graph: Graph, wanted: [Need], only: OpId, id: OpId) {
  require not wanted.is_empty(), every need in wanted { need.on == only }
  require graph.needs.has(only), every need in graph.needs.at(only) { not graph.needs.has(need.on) }
  claim graph.is_needed(wanted, id) == (id == only)
  decreases graph.next_id - id

  prove every later in id + 1..graph.next_id {
    graph.is_needed(wanted, later) == (later == only)
  } by {
    one_is_needed(graph, wanted, only, later)
  }
}
