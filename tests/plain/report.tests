// What a sync pulled in, why, and what it cost.
import ./graph { Cause, Causes, OpId }
import ./live { Live, Operation }
import ./plan { Plan }

// A compaction saves the same operations as a short commit, when the log has no room for them.
pub table Method | title: Str {
  nothing        | "nothing to save"
  short_commit   | "short commit"
  compaction     | "compaction"
  checkpoint     | "full checkpoint"
}

// An operation has no cause if it was only saved because a checkpoint saves everything.
//
// Each round is saved whole or not at all. They count from 1, and there's only one unless blocks
// were reused.
pub data Pulled { id: OpId, operation: Operation, cause: Cause?, round: Size }

pub data Report {
  method: Method,
  pulled: List<Pulled>,
  writes: Int,
  left_pending: Size,
  pages_ahead: Size = 0,
}

pub fn describe(plan: Plan, causes: Causes, live: Live) -> Report {
  var pulled = List<Pulled>()
  for i, round in plan.rounds {
    for id in round.ops {
      pulled.push(Pulled {
        id,
        operation: live.pending[id].operation,
        cause: causes.get(id),
        round: i + 1,
      })
    }
  }

  Report {
    method: method_of(plan),
    writes: plan.writes(),
    left_pending: live.pending.size - pulled.size,
    pulled,
  }
}

fn method_of(plan: Plan) -> Method {
  if plan.rounds.is_empty() { return :nothing }
  if plan.rounds.any(round => round.ending is :checkpoint(_)) { return :checkpoint }
  if plan.rounds.any(round => round.ending is :compaction(_)) { :compaction } else { :short_commit }
}

Report is Shown {
  fn text(self) -> Text {
    saved = @pulled.size.with_noun("operation", "operations")
    cost = @writes.with_noun("write", "writes")
    var out = "{@method.title}: {saved} in {cost}, {@left_pending} left in memory"
    if @pages_ahead > 0 {
      out = out.replace("nothing to save", "nothing saved yet")
      out.add(", {@pages_ahead.with_noun("page", "pages")} written ahead")
    }

    has_rounds = @pulled.any(pulled => pulled.round > 1)
    for pulled in @pulled {
      out.add(if has_rounds { "\n  round {pulled.round}: {pulled}" } else { "\n  {pulled}" })
    }

    out
  }
}

Pulled is Shown {
  fn text(self) -> Text {
    cause = @cause else return "#{@id} {@operation}"
    puller = if cause.needed_by is some(other) { "#{other}" } else { "the sync" }
    "#{@id} {@operation} (for {puller}: {cause.reason.explanation})"
  }
}
