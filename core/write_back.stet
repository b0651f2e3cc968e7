// Chooses what a step saves, and finds the smallest budget that lets it do anything.
import ./forecast { Forecast }
import ./graph { OpId }
import ./live { Live }
import ./plan { Plan }
import ./problem { Problem }
import ./store { Store }

// A step gives up after trying this many operations past the longest run that fits.
const lookahead = 1024

// Any number of operations can share one write, so the budget alone wouldn't keep a step quick.
// Past this many for each block of it, a longer run is only taken if its cost is lower.
const ops_per_block = 1024

// The cost is the run's writes, and the pages of the operation that it leaves to go next.
data Run { op_count: Size = 0, start_count: Size = 0, cost: Int = 0 }

pub fn plan_step(live: Live, store: Store, budget: Size) -> Plan fails Problem {
  var forecast = Forecast.new(live, store, budget), best = Run {}
  var next = live.pending.ops.first_key()
  while next is some(id)
      and forecast.ops.size < best.op_count + lookahead
      and forecast.floor() <= budget {
    next = live.pending.ops.key_after(id)
    writes = forecast.add(id, live, store) else continue
    cost = writes + page_count(live, next)
    if forecast.ops.size.ceil_div(ops_per_block) <= budget or cost < best.cost {
      best = Run { op_count: forecast.ops.size, start_count: forecast.starts.size, cost }
    }
  }

  if best.op_count == 0 and live.pending.ops.size > 0 { fail :budget_too_small }
  (ops, starts) = (forecast.ops[..best.op_count], forecast.starts[..best.start_count])
  plan = Plan.in_order(live, store, ops, starts)
  if plan.writes() > budget { panic("a plan takes the writes that were forecast") }
  plan
}

pub fn least_budget(live: Live, store: Store) -> Size {
  var forecast = Forecast.new(live, store, Size.largest()), least: Size? = none
  var next = live.pending.ops.first_key()
  while next is some(id) and forecast.ops.size < lookahead {
    writes = forecast.add(id, live, store) else panic("there's no limit")
    cheapest = min(least else writes, writes)
    if cheapest <= forecast.floor() { return cheapest }
    (least, next) = (cheapest, live.pending.ops.key_after(id))
  }

  least else 0
}

fn page_count(live: Live, op: OpId?) -> Size {
  id = op else return 0
  live.pending.blocks_of(live.pending.ops.at(id)).size
}
