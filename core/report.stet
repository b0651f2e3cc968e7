// What a sync pulled in, why, and what it cost.
import ./graph { Cause, OpId }
import ./id_list { position }
import ./live { Live }
import ./pending { Operation }
import ./plan { Plan }
import ./rounds

// A compaction saves the same operations as a short commit, when the log has no room for them.
pub table Method | title: Str {
  nothing        | "nothing to save"
  short_commit   | "short commit"
  compaction     | "compaction"
  checkpoint     | "full checkpoint"
}

// An operation has no cause if a step saved it, or a checkpoint that didn't need it.
//
// Each round is saved whole or not at all. They count from 1, and there's only one unless blocks
// were reused.
pub data Pulled { id: OpId, operation: Operation, cause: Cause?, round: Size }

pub data Report {
  method: Method,
  pulled: List<Pulled>,
  writes: Int,
  left_pending: Size,
  pages_ahead: Size = 0,  // How many of a step's writes were for an operation that's still pending.
}

pub spec fn Report.has(self, id: OpId) -> Bool {
  any pulled in @pulled { pulled.id == id }
}

// The causes are those of the needed operations, which are in order.
pub fn describe(plan: Plan, needed: [OpId], causes: [Cause], live: Live) -> Report {
  claim every id: OpId { result.has(id) == plan.has(id) }
  claim result.pulled.map(it => it.id) == plan.rounds.flat_map(round => round.ops)
  claim (result.method is :checkpoint) == plan.is_checkpoint()

  var pulled = List<Pulled>()
  pulled.reserve_exact(plan.rounds.sum(round => round.ops.size))
  for i, round in plan.rounds {
    invariant pulled.map(it => it.id) == plan.rounds[..i].flat_map(each => each.ops)
    invariant every id: OpId {
      pulled.any(it => it.id == id) == rounds.is_before(plan.groups(), id, i)
    }

    for done, id in round.ops {
      invariant pulled.map(it => it.id)
        == plan.rounds[..i].flat_map(each => each.ops) + round.ops[..done]
      invariant every other: OpId {
        pulled.any(it => it.id == other)
          == (rounds.is_before(plan.groups(), other, i) or round.ops[..done].has(other))
      }

      pulled.push(Pulled {
        id,
        operation: live.pending.operation(live.pending.ops.at(id)),
        cause: position(needed, id).map(at => causes[at]),
        round: i + 1,
      })
    }
  }

  Report {
    method: method_of(plan),
    writes: plan.writes(),
    left_pending: live.pending.ops.size - pulled.size,
    pulled,
  }
}

fn method_of(plan: Plan) -> Method {
  if plan.rounds.is_empty() { return :nothing }
  if plan.rounds.any(round => round.ending is :checkpoint(_)) { return :checkpoint }
  if plan.rounds.any(round => round.ending is :compaction(_)) { :compaction } else { :short_commit }
}

Report is Shown {
  fn text(self) -> Text {
    saved = @pulled.size.with_noun("operation", "operations")
    cost = @writes.with_noun("write", "writes")
    title = if @method is :nothing and @pages_ahead > 0 {
      "nothing saved yet"
    } else {
      @method.title
    }

    var out = "{title}: {saved} in {cost}, {@left_pending} left in memory"
    if @pages_ahead > 0 {
      out.add(", {@pages_ahead.with_noun("page", "pages")} written ahead")
    }

    has_rounds = @pulled.any(pulled => pulled.round > 1)
    for pulled in @pulled {
      out.add(if has_rounds { "\n  round {pulled.round}: {pulled}" } else { "\n  {pulled}" })
    }

    out
  }
}

Pulled is Shown {
  fn text(self) -> Text {
    cause = @cause else return "#{@id} {@operation}"
    puller = if cause.needed_by is some(other) { "#{other}" } else { "the sync" }
    "#{@id} {@operation} (for {puller}: {cause.reason.explanation})"
  }
}
