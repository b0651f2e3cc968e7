// Chooses what a step saves, and finds the smallest budget that lets it do anything.
import ./forecast { Forecast }
import ./graph { Graph, OpId }
import ./id_list { is_rising }
import ./live { Live }
import ./plan { Plan }
import ./problem { Problem }
import ./store { Store }

// A step gives up after trying this many operations past the longest run that fits.
const lookahead = 1024

// Any number of operations can share one write, so the budget alone wouldn't keep a step quick.
// Past this many for each block of it, a longer run is only taken if its cost is lower.
const ops_per_block = 1024

// The cost is the run's writes, and the pages of the operation that it leaves to go next.
data Run { op_count: Size = 0, start_count: Size = 0, next: OpId?, cost: Int = 0 }

// No run fits this budget while the oldest operation has more pages than this, and nothing else
// changes. A large write can take a million steps, and they needn't each find that out again.
pub data Stall { budget: Size, pages: Int, next_id: OpId, op_count: Size }

fn Stall.holds(self, budget: Size, live: Live) -> Bool {
  budget <= @budget
    and live.graph.next_id == @next_id
    and live.pending.ops.size == @op_count
    and page_count(live, live.pending.ops.first_key()) > @pages
}

// What's left of the budget after the plan goes to pages of the oldest operation that it leaves.
pub data Step { plan: Plan, pages_ahead: Size, holes_passed: Size, stall: Stall? }

pub fn Step.within(budget: Size, live: Live, store: Store, known: Stall? = none) -> Step
    fails Problem {
  claim if succeeds {
    result.plan.is_sound(live.graph) and result.plan.writes() + result.pages_ahead <= budget
  }

  claim if succeeds {
    saved = result.plan.rounds.flat_map(round => round.ops)
    are_oldest(saved, live.graph) and every id: OpId { result.plan.has(id) == saved.has(id) }
  }

  claim if succeeds
      and result.pages_ahead == 0
      and result.plan.rounds.flat_map(round => round.ops).is_empty() {
    every id: OpId { not live.graph.needs.has(id) }
  }

  var forecast = Forecast.new(live, store, budget), next = live.pending.ops.first_key()
  var best = Run { next }
  is_stalled = known is some(it) and it.holds(budget, live)
  while not is_stalled and next is some(id) and forecast.ops.size < best.op_count + lookahead {
    invariant are_oldest(forecast.ops, live.graph)
    invariant live.pending.ops.is_lowest_from(
      if forecast.ops.last() is some(last) { last + 1 } else { 0 },
      next,
    )
    invariant best.op_count > 0 or live.pending.ops.is_lowest_from(0, best.next)

    writes = forecast.add(id, live)
    next = live.pending.ops.key_after(id)
    if forecast.floor() > budget { break }
    cost = (writes else continue) + page_count(live, next)
    if forecast.ops.size.ceil_div(ops_per_block) <= budget or cost < best.cost {
      best = Run { op_count: forecast.ops.size, start_count: forecast.starts.size, next, cost }
    }
  }

  (ops, starts) = (forecast.ops[..best.op_count], forecast.starts[..best.start_count])
  plan = Plan.in_order(live, store, ops, starts)
  if plan.writes() > budget { panic("a run that was forecast to fit does") }
  pages_ahead = min(budget - plan.writes(), page_count(live, best.next))
  if ops.is_empty() and pages_ahead == 0 and best.next is not none { fail :budget_too_small }
  holes_passed = live.pending.ops.distance_to(next) - forecast.ops.size
  found = Stall {
    budget,
    pages: page_count(live, best.next) - forecast.excess_pages(),
    next_id: live.graph.next_id,
    op_count: live.pending.ops.size,
  }

  stall = if is_stalled { known } else if ops.is_empty() { found } else { none }
  Step { plan, pages_ahead, holes_passed, stall }
}

// The operations are pending and in order, and no other pending one is older than any of them.
pub spec fn are_oldest(ops: [OpId], graph: Graph) -> Bool {
  is_rising(ops) and every id in ops {
    graph.needs.has(id) and every other: OpId {
      if other < id and graph.needs.has(other) { ops.has(other) }
    }
  }
}

pub fn Step.carry_out(self, edit live: Live, edit store: Store) fails Problem {
  proved require @plan.is_sound(live.graph) and store.disk.is_flushed()
  claim if succeeds {
    every id: OpId {
      live.graph.needs.has(id) == ((old live.graph).needs.has(id) and not @plan.has(id))
    }
  }

  claim if succeeds { store.disk.is_flushed() } else { store.disk.is_off() }

  @plan.carry_out(edit live, edit store)
  live.note_holes_passed(@holes_passed)
  if @pages_ahead == 0 { return }
  oldest = live.pending.ops.first_key() else panic("the plan leaves the pages' operation")
  store.write_ahead(live.take_pages_ahead(store.disk, oldest, @pages_ahead))
}

pub fn least_budget(live: Live, store: Store) -> Size {
  var next = live.pending.ops.first_key()
  if page_count(live, next) > 0 { return 1 }

  var forecast = Forecast.new(live, store, Size.largest()), least: Size? = none
  while next is some(id) and forecast.ops.size < lookahead {
    writes = forecast.add(id, live) else panic("there's no limit")
    cheapest = min(least else writes, writes)
    if cheapest <= forecast.floor() { return cheapest }
    (least, next) = (cheapest, live.pending.ops.key_after(id))
  }

  least else 0
}

fn page_count(live: Live, op: OpId?) -> Size {
  id = op else return 0
  live.pending.blocks_of(live.pending.ops.at(id)).size
}
