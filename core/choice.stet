// Chooses between saving just what a sync needs and making a checkpoint.
//
// The checkpoint only wins if it writes fewer blocks, but planning one goes through all that's
// pending. So a sync first tries lower bounds on its cost, from the quickest. A bound that's too
// low only wastes time. One that's too high would miss a cheaper checkpoint, so each says why it's
// safe.
import ./batch { put_removal, record_with_tail }
import ./cache { Pages }
import ./cost { LogRoom, tree_cost }
import ./early_rounds { Recount }
import ./graph { Need, OpId }
import ./id_list { is_rising }
import ./live { Live }
import ./plan { Plan }
import ./problem { Problem }
import ./space { is_lender }
import ./store { Store }

// Saves these operations, or all that are pending if that takes fewer writes. If it has to recount
// the early rounds, it leaves that in `recount`, for the caller to keep.
pub fn cheapest_plan(live: Live, store: Store, ops: [OpId], edit recount: Recount?) -> Plan
    fails Problem {
  proved require is_rising(ops) and live.graph.is_closed(ops)
  claim if succeeds { result.is_sound(live.graph) }
  claim if succeeds and not result.is_checkpoint() {
    every id: OpId { result.has(id) == ops.has(id) }
  }

  claim if succeeds and result.is_checkpoint() {
    result.writes() < Plan.short(live, store, ops).writes()
  }

  short = Plan.short(live, store, ops)
  if is_within_a_bound(short, ops.size, live, store, edit recount) { return short }
  full = Plan.full(live, store)
  if full.writes() < short.writes() { full } else { short }
}

// Whether a bound shows that no checkpoint is cheaper than the short plan.
//
// Each bound is the floor, and the least that a checkpoint's early rounds add to it. Those are the
// rounds before its last, which it only has if blocks were reused. Each of them writes a commit or
// a table, and any of its pages that are stale, which means that no file has them any longer.
fn is_within_a_bound(
  short: Plan,
  op_count: Size,
  live: Live,
  store: Store,
  edit recount: Recount?,
) -> Bool {
  excess = short.writes() - checkpoint_floor(live)
  if excess <= bound_from_round_count(live) or excess <= bound_from_own_rounds(short, live) {
    return true
  }

  // With no lender there are no early rounds to count. And if most of what's pending is being saved
  // anyway, it's as quick to plan the checkpoint.
  if live.space.lender_count == 0 or live.pending.ops.size <= 2 * op_count { return false }

  // This bound is for a long sync, beside early rounds that are mostly someone else's. It's safe
  // because it counts those very rounds as a plan would, and only leaves out some tails.
  found = live.early_rounds.recount(live)
  is_within = excess <= found.least_writes(live, store, enough: excess)
  recount = found
  is_within
}

// This settles most syncs, from running totals. It's safe because a checkpoint writes each unsaved
// page that a file still has, in one round or another, and then the table of the live tree.
fn checkpoint_floor(live: Live) -> Int { live.cache.page_count() + tree_cost(live.tree) }

// This is for a sync that's only a little over the floor. It's safe because each early round takes
// a write, and a lender needs one. The last count of them is lowered as operations leave, and new
// operations can only add to it.
fn bound_from_round_count(live: Live) -> Int {
  max(live.early_rounds.least_count(), Int(live.space.lender_count > 0))
}

// This is for a sync that has rounds itself, and only looks at its own operations. It's safe
// because a checkpoint has to save those too, so it has at least as many rounds.
fn bound_from_own_rounds(short: Plan, live: Live) -> Int {
  if short.rounds.size <= 1 { return 0 }

  // Only a lender, and what it needs, goes before the last round. So if these rounds have every
  // lender, a checkpoint begins with just the same ones.
  early = short.rounds[..short.rounds.size - 1]
  if early.sum(round => round.ops.count(id => is_lender(live.pending, id)))
      == live.space.lender_count {
    return early.sum(round => 1 + round.page_count - round.ops.sum(id => live.current_pages(id)))
  }

  short.rounds[1..].sum(round => 1 + round.ops.sum(id => stale_pages_before(live, id)))
}

// If an operation reuses blocks that its file's last write freed, any plan writes all of that
// write's pages in an earlier round. This counts those that have since been replaced.
fn stale_pages_before(live: Live, id: OpId) -> Int {
  needs = live.graph.needs.at(id)
  last = needs.first_where(need => need.reason is :contents)?.on else return 0
  if not needs.has(Need { on: last, reason: :reused_blocks }) { return 0 }
  op = live.pending.ops.get(last) else return 0
  live.pending.blocks_of(op).count(block => not live.cache.is_current(block, last))
}

// Saves an operation that needs no other, without the cost of making a plan, and returns how many
// writes that took. It does nothing unless a plan would be sure to choose a short commit.
pub inline fn commit_alone(edit live: Live, edit store: Store, id: OpId) -> Int? fails Problem {
  proved require live.graph.needs.get(id) is some(needs)
    and every need in needs { not live.graph.needs.has(need.on) }
  claim if succeeds and result is none { identical(live, old live) and identical(store, old store) }
  claim if succeeds and result is not none {
    live.graph.is_left_of(old live.graph, [id])
      and store.last_commit == old store.last_commit + 1
      and store.disk.is_flushed()
  }

  claim if fails { store.disk.is_off() }

  op = copy live.pending.ops.at(id)
  filled: List<u8>? = if op.facts.omits_tail() { record_with_tail(live, id) } else { none }
  var room = LogRoom.of(store.log)
  :commit(blocks) = room.place(filled?.size else live.pending.record(op).size) else return none
  page_count = live.pending.blocks_of(op).size
  if blocks + page_count > checkpoint_floor(live) { return none }

  var removals = List<u8>()
  put_removal(edit removals, op.facts)
  pages: Pages = if page_count == 0 { [] } else { live.take_pages(store.disk, [id]) }
  store.commit(pages, if filled is some(it) { it[..] } else { live.pending.record(op) }, removals)
  live.retire([id])
  blocks + page_count
}
