// What the rounds before a checkpoint's last would cost, found without planning them.
//
// Those rounds have each lender and all that it needs, which can be a million operations on files
// that are long gone. Nothing is counted until a sync asks, and then only what has changed since.
import sorted { SortedMap }
import ./batch_size { BatchSize }
import ./cost { LogRoom, count_pages, saved_table_size, table_cost }
import ./graph { Graph, Need, OpId }
import ./live { Live }
import ./logged_tails { LaterTails }
import ./pending { Op, Pending }
import ./space { is_lender }
import ./store { Store }
import ./tree { NodeId }
import ./undo { Borrowed }

// An operation's lead is how many rounds before the last it goes. That's set by what needs it, so
// it doesn't change as others are saved, and only a discard can lower it.
type Lead = Size

pub type EarlyRounds {
  counted_until: OpId = 0,
  leads: Map<OpId, Lead> = Map(),  // Those of 0 are left out.
  needed_by: Map<OpId, List<Dependent>> = Map(),
  rounds: Rounds = Rounds {},
  groups: SortedMap<(NodeId, Lead), Group> = SortedMap(),
  outdated: Set<(NodeId, Lead)> = Set(),
}

// The leads and groups that have changed, and all the rounds.
pub type Recount {
  until: OpId,
  rounds: Rounds,
  leads: Map<OpId, Lead> = Map(),
  groups: Map<(NodeId, Lead), Group> = Map(),
}

// An operation that has, or once had, a lead. It goes at least `gap` rounds after the one it needs.
data Dependent { op: OpId, gap: Size }

fn gap_of(need: Need) -> Size { Int(need.reason is :reused_blocks) }

// Both begin with a lead of 1. The costs may go on past the earliest round that's still pending.
data Rounds { op_counts: List<Size> = [], costs: List<Cost> = [] }

// One file's operations in one round. What they cost doesn't depend on any others in the round.
data Group { ops: List<OpId> = [], cost: Cost = Cost {}, has_current_pages: Bool = false }

// The stale pages are those that it writes, but that no file has any longer.
data Cost { record_bytes: Size = 0, stale_pages: Size = 0, table_growth: Int = 0, tails: Size = 0 }

fn Cost.add(edit self, other: Cost, times: Int) {
  @record_bytes += times * other.record_bytes
  @stale_pages += times * other.stale_pages
  @table_growth += times * other.table_growth
  @tails += times * other.tails
}

pub fn EarlyRounds.new() -> EarlyRounds { EarlyRounds {} }

// There are at least this many, however much has changed since they were counted.
pub fn EarlyRounds.least_count(self) -> Size { @rounds.op_counts.size }

pub inline fn EarlyRounds.note_saved(edit self, id: OpId, op: Op, pending: Pending) {
  if id < @counted_until { @remove(id, pending.file_changed_by(op)) }
}

fn EarlyRounds.remove(edit self, id: OpId, file: NodeId) {
  lead = @leads.swap_remove(id) else return
  @leave_round(file, lead)
  @needed_by.swap_remove(id)
  if @leads.is_empty() { self = EarlyRounds { counted_until: @counted_until } }
}

fn EarlyRounds.leave_round(edit self, file: NodeId, lead: Lead) {
  @outdated.add((file, lead))
  @rounds.op_counts[lead - 1] -= 1
  while @rounds.op_counts.last() == 0 { _ = @rounds.op_counts.pop() }
}

pub fn EarlyRounds.note_written_ahead(edit self, id: OpId, file: NodeId) {
  if @leads.get(id) is some(lead) { @outdated.add((file, lead)) }
}

// Call this when a file's writes have been discarded, with the blocks that they had borrowed.
pub fn EarlyRounds.note_dropped(
  edit self,
  ops: [OpId],
  borrowed: [Borrowed],
  graph: Graph,
  pending: Pending,
) {
  // If they were needed themselves, other writes may now have new needs and new blocks.
  if ops.any(id => @leads.has(id)) { self = EarlyRounds {} }

  var waiting = Heap<OpId>()
  for block in borrowed {
    if @leads.has(block.lender) { waiting.push(block.lender, is_newer) }
  }

  while waiting.pop(is_newer) is some(id) {
    if waiting.peek() == id or not @lower(id, pending) { continue }
    for need in graph.needs.at(id) { waiting.push(need.on, is_newer) }
  }
}

// Operations are visited from the newest, so all that need one are done before it.
fn is_newer(a: OpId, b: OpId) -> Bool { a > b }

// Gives an operation the least lead that will do. Returns whether that has moved it.
fn EarlyRounds.lower(edit self, id: OpId, pending: Pending) -> Bool {
  before = @leads.get(id) else return false
  edit dependents = @needed_by.get_or_insert(id, [])
  while dependents.last() is some(last) and not @leads.has(last.op) { _ = dependents.pop() }

  var lead: Lead = Int(is_lender(pending, id))
  for dependent in dependents {
    if lead == before { break }
    if @leads.get(dependent.op) is some(theirs) { lead = max(lead, theirs + dependent.gap) }
  }

  if lead == before { return false }
  file = pending.file_changed_by(pending.ops.at(id))
  if lead == 0 {
    @remove(id, file)
  } else {
    @leads[id] = lead
    @rounds.op_counts[lead - 1] += 1
    @groups.get_or_insert((file, lead), Group {}).ops.push(id)
    @outdated.add((file, lead))
    @leave_round(file, before)
  }

  true
}

pub fn EarlyRounds.recount(self, live: Live) -> Recount {
  var found = Recount { until: live.graph.next_id, rounds: @rounds }, waiting = Heap<OpId>()
  var rewritten = Set<NodeId>()
  for id in live.pending.ops.keys_from(@counted_until) {
    found.raise_needs(id, 0, self, live, edit waiting)
    op = live.pending.ops.at(id)
    if op.facts.frees_unsaved and not @groups.is_empty() {
      rewritten.add(live.pending.file_changed_by(op))
    }
  }

  while waiting.pop(is_newer) is some(id) {
    found.move(id, live.pending.file_changed_by(live.pending.ops.at(id)), self)
    found.raise_needs(id, found.leads[id], self, live, edit waiting)
  }

  for key in @outdated { _ = found.group(key, self) }
  for file in rewritten {
    for entry in @groups.iter().at_least((file, 0)).less_than((file + 1, 0)) {
      if entry.value.has_current_pages { _ = found.group(entry.key, self) }
    }
  }

  found.count_groups(self, live)
  found
}

fn Recount.raise_needs(
  edit self,
  id: OpId,
  lead: Lead,
  known: EarlyRounds,
  live: Live,
  edit waiting: Heap<OpId>,
) {
  for need in live.graph.needs.at(id) {
    least = lead + gap_of(need)
    if least == 0 or not live.graph.needs.has(need.on) { continue }
    if least <= lead_of(need.on, @leads, known) { continue }
    if not @leads.has(need.on) { waiting.push(need.on, is_newer) }
    @leads[need.on] = least
  }
}

fn lead_of(id: OpId, raised: Map<OpId, Lead>, known: EarlyRounds) -> Lead {
  raised.get(id) else known.leads.get(id) else 0
}

// Moves an operation to the round that its new lead gives it.
fn Recount.move(edit self, id: OpId, file: NodeId, known: EarlyRounds) {
  if known.leads.get(id) is some(before) {
    @rounds.op_counts[before - 1] -= 1
    _ = @group((file, before), known)
  }

  lead = @leads[id]
  if lead > @rounds.op_counts.size { @rounds.op_counts.push(0) }
  if lead > @rounds.costs.size { @rounds.costs.push(Cost {}) }
  @rounds.op_counts[lead - 1] += 1
  @group((file, lead), known).ops.push(id)
}

// The group will be counted again.
fn Recount.group(edit self, key: (NodeId, Lead), known: EarlyRounds) -> edit Group {
  @groups.get_or_insert_by(key, () => known.groups.get(key) else Group {})
}

fn Recount.count_groups(edit self, known: EarlyRounds, live: Live) {
  for (_, lead), edit group in @groups {
    @rounds.costs[lead - 1].add(group.cost, times: -1)
    group.ops.retain(id => lead_of(id, @leads, known) == lead)
    group.count(live)
    @rounds.costs[lead - 1].add(group.cost, times: 1)
  }

  @rounds.costs.truncate(@rounds.op_counts.size)
}

fn Group.count(edit self, live: Live) {
  @ops.sort()
  @ops.dedup()  // One may have left and come back since the last count.
  var size = BatchSize.new(), tails = LaterTails.from_compaction()
  for id in @ops {
    size.add(live.pending, id)
    tails.add(live.pending, live.pending.ops.at(id), live.logged_tails)
  }

  current = @ops.sum(id => live.current_pages(id))
  @has_current_pages = current > 0
  @cost = Cost {
    record_bytes: size.bytes,
    stale_pages: count_pages(live.pending, @ops) - current,
    table_growth: @ops.sum(id => live.pending.facts(id).table_growth),
    tails: tails.count,
  }
}

// Nothing may have changed since the recount was made.
pub fn EarlyRounds.update(edit self, take found: Recount, graph: Graph) {
  Recount { until, rounds, leads, groups } = take found
  (@counted_until, @rounds, @outdated) = (until, rounds, Set())
  for id, lead in leads {
    if @leads.put(id, lead) is not none { continue }
    for need in graph.needs.at(id) {
      if not graph.needs.has(need.on) { continue }
      @needed_by.get_or_insert(need.on, []).push(Dependent { op: id, gap: gap_of(need) })
    }
  }

  for (key, group) in take groups.into_list() {
    _ = if group.ops.is_empty() { @groups.remove(key) } else { @groups.put(key, group) }
  }
}

// The least that these rounds add to the live files' pages and the last table. It's exact, except
// that a compaction can have more tails to write, from files that other early rounds change. Once
// it has reached `enough`, it doesn't go through the log's tails.
pub fn Recount.least_writes(self, live: Live, store: Store, enough: Int = Size.largest()) -> Int {
  var writes = 0, room = LogRoom.of(store.log), was_compacted = false
  var size = saved_table_size(live.tree, live.pending)
  for cost in reverse @rounds.costs {
    writes += cost.stale_pages
    size += cost.table_growth
    match room.place(cost.record_bytes) {
      :commit(blocks) => writes += blocks
      :compaction => {
        writes += table_cost(size, cost.tails)
        was_compacted = true
      }
    }
  }

  if was_compacted and writes < enough { writes + @untouched_tails(live) } else { writes }
}

// The first compaction writes the tails that are in the log now, for files that no round changes.
fn Recount.untouched_tails(self, live: Live) -> Size {
  recounted = Set.of(@groups.map(((file, _), _) => file))
  live.logged_tails.count(file => {
    next = live.early_rounds.groups.iter().at_least((file, 0)).first()
    not recounted.has(file) and next?.key.0 != file
  })
}
