// A file system on a simulated disk, where syncing one file saves only what that file depends on.
//
// Every change stays in memory until a sync needs it. Paths begin with a slash. A call that's
// refused changes nothing, and once the power has failed, every call that can fail does.

pub module

import ./core/choice { cheapest_plan, commit_alone }
import ./core/disk
import ./core/early_rounds { Recount }
import ./core/graph
import ./core/id_list { is_rising }
import ./core/layout { Layout }
import ./core/live { Live }
import ./core/pending
import ./core/plan { Plan }
import ./core/problem
import ./core/proofs/history { latest_are_enough }
import ./core/proofs/things { Reliance }
import ./core/report
import ./core/store { Store }
import ./core/tree
import ./core/write_back

pub type Crash = disk.Crash
pub type Disk = disk.Disk
pub type Kind = tree.Kind
pub type Problem = problem.Problem
pub type Traffic = disk.Traffic

// A report, and its parts.
pub type Report = report.Report
pub type Method = report.Method
pub type Pulled = report.Pulled
pub type Operation = pending.Operation
pub type Cause = graph.Cause
pub type Reason = graph.Reason

pub const block_size = disk.block_size

// A longer log is compacted less often, but takes longer to replay.
const max_default_log_blocks = 8192

pub type Volume { live: Live, store: Store, stall: write_back.Stall? = none }
  // Between calls, a crash can only lose what's pending.
  claim @store.disk.is_flushed() or @store.disk.is_off()

// Makes an empty volume on a new disk. By default the log and the names each get a 64th of it, the
// log up to 32 MiB. A file or folder takes 33 bytes of the room for names, plus its name.
pub fn Volume.format(block_count: u32, log_blocks: u32? = none, name_blocks: u32? = none) -> Volume
    fails Problem {
  share = max(block_count / 64, 1)
  layout = Layout {
    block_count,
    log_blocks: log_blocks else min(share, max_default_log_blocks),
    name_blocks: name_blocks else share,
  }

  store = Store.format(layout)
  Volume { live: Live.new(tree.Tree.new(), layout), store }
}

// Recovers the volume that's on a disk, by replaying its log. Any unflushed writes are flushed.
pub fn Volume.mount(take found: Disk) -> Volume fails Problem {
  (store, saved) = Store.mount(found)
  Volume { live: Live.new(saved, store.header.layout), store }
}

pub fn Volume.make_folder(edit self, path: Str) fails Problem {
  claim if fails { identical(self, old self) }

  @check_power()
  @live.create(path, :folder)
}

// Makes an empty file. It fails if the name is taken.
pub fn Volume.create(edit self, path: Str) fails Problem {
  claim if fails { identical(self, old self) }

  @check_power()
  @live.create(path, :file)
}

pub fn Volume.append(edit self, path: Str, bytes: [u8]) fails Problem {
  claim if fails and not fails :damaged { identical(self, old self) }

  @check_power()
  @live.append(@store.disk, path, bytes)
}

// A gap between the file's end and the offset gets zeros. Saved bytes aren't written over, so an
// overwrite needs a free block for each one that it touches.
pub fn Volume.write(edit self, path: Str, offset: Size, bytes: [u8]) fails Problem {
  claim if fails and not fails :damaged { identical(self, old self) }

  @check_power()
  @live.write(@store.disk, path, offset, bytes)
}

// Cuts a file short, or extends it with zeros.
pub fn Volume.resize(edit self, path: Str, size: Size) fails Problem {
  claim if fails and not fails :damaged { identical(self, old self) }

  @check_power()
  @live.resize(@store.disk, path, size)
}

// Drops a file's pending appends, writes and resizes, and returns how many there were. The file
// goes back to what was last saved, and keeps its path. If other files' writes have taken blocks
// that it needs back, they move to unused ones, and it fails with :volume_full if there are too
// few. Any sync may save the writes first, so see README.md before you sync to make room.
pub fn Volume.discard(edit self, path: Str) -> ignorable Size fails Problem {
  claim if fails { identical(self, old self) }
  claim identical(@store, old @store)
  claim if succeeds {
    @live.has_dropped(old @live, (old self).find(path))
      and result == (old self).pending_count() - @pending_count()
  }

  @check_power()
  @live.discard(path)
}

// As in POSIX, a file replaces any file at the destination, and a folder any empty folder.
pub fn Volume.rename(edit self, from: Str, to: Str) fails Problem {
  claim if fails { identical(self, old self) }

  @check_power()
  @live.rename(from, to)
}

// Removes a file or an empty folder.
pub fn Volume.remove(edit self, path: Str) fails Problem {
  claim if fails { identical(self, old self) }

  @check_power()
  @live.remove(path)
}

// Returns `count` bytes, or fewer if the file ends first. By default that's the whole file.
pub fn Volume.read(self, path: Str, offset: Size = 0, count: Size? = none) -> List<u8>
    fails Problem {
  @check_power()
  @live.read(@store.disk, path, offset, count else @file_size(path))
}

pub fn Volume.file_size(self, path: Str) -> Size fails Problem {
  @live.tree.contents(@find(path)).size
}

// Returns none if there's nothing at the path. One that goes through a file is :not_a_folder.
pub fn Volume.kind(self, path: Str) -> Kind? fails Problem {
  node = @find(path) catch :missing { return none }
  if @live.tree.node(node).body is :file(_) { :file } else { :folder }
}

// Returns the names in a folder, sorted by their bytes.
pub fn Volume.list(self, path: Str) -> List<Text> fails Problem {
  @live.tree.entries(@find(path)).keys().sorted()
}

// Makes a file's bytes and its path survive a crash. For a folder, it saves its path and the names
// in it, which is how to save a removal, but not the bytes of its files.
pub fn Volume.sync(edit self, path: Str) -> ignorable Report fails Problem {
  claim if succeeds {
    (old self).is_choice_for(path, result) and @is_left_by(old self, result)
  }

  claim if succeeds { @store.disk.is_flushed() }

  // Nothing is left pending that wrote it, named it, or made or moved a folder above it.
  claim if succeeds {
    every id: graph.OpId { not (@is_pending(id) and (old self).affects(path, id)) }
  }

  wanted = @needs_of_sync(path)
  if @live.graph.only_need(wanted) is some(need) and @sync_alone(need) is some(done) { return done }
  (plan, summary, recount) = @plan_sync(wanted)
  if take recount is some(found) { @live.keep_recount(found) }
  plan.carry_out(edit @live, edit @store)
  summary
}

inline fn Volume.sync_alone(edit self, need: graph.Need) -> Report? fails Problem {
  proved require @live.graph.is_closed([need.on])

  operation = @live.pending.operation(@live.pending.ops.at(need.on))
  writes = try commit_alone(edit @live, edit @store, need.on)
  cause = Cause { needed_by: none, reason: need.reason }
  Report {
    method: :short_commit,
    pulled: [Pulled { id: need.on, operation, cause, round: 1 }],
    writes,
    left_pending: @pending_count(),
  }
}

// Returns the report that a sync would, and saves nothing.
pub fn Volume.explain(self, path: Str) -> Report fails Problem {
  claim if succeeds { @is_choice_for(path, result) }

  @plan_sync(@needs_of_sync(path)).1
}

// The report has exactly the pending operations that a sync of the path needs, directly or
// indirectly. For a checkpoint it has them all.
spec fn Volume.is_choice_for(self, path: Str, summary: Report) -> Bool {
  wanted = @needs_of_sync(path) catch _ { return false }
  every id: graph.OpId {
    summary.has(id)
      == if summary.method is :checkpoint {
        @is_pending(id)
      } else {
        @live.graph.is_needed(wanted, id)
      }
  }
}

// What's in the report is no longer pending, and everything else still is.
spec fn Volume.is_left_by(self, before: Volume, summary: Report) -> Bool {
  every id: graph.OpId {
    @is_pending(id) == (before.is_pending(id) and not summary.has(id))
  }
}

spec fn Volume.affects(self, path: Str, id: graph.OpId) -> Bool {
  node = @find(path) catch _ { return false }
  @live.history.affects(@live.tree, Reliance.of_sync(@live.tree, node), id)
}

spec fn Volume.is_pending(self, id: graph.OpId) -> Bool { @live.pending.ops.has(id) }

fn Volume.needs_of_sync(self, path: Str) -> List<graph.Need> fails Problem {
  claim if succeeds {
    @live.history.are_right(
      @live.graph,
      @live.tree,
      Reliance.of_sync(@live.tree, @find(path)),
      result,
    )
  }

  node = @find(path)
  wanted = @live.latest.needs_of_sync(@live.tree, node)
  proof latest_are_enough(
    @live.history,
    @live.graph,
    @live.latest,
    @live.tree,
    Reliance.of_sync(@live.tree, node),
    wanted,
  )
  wanted
}

fn Volume.plan_sync(self, wanted: [graph.Need]) -> (Plan, Report, Recount?) fails Problem {
  (needed, causes) = @live.graph.needed(wanted)
  var recount: Recount? = none
  plan = cheapest_plan(@live, @store, needed, edit recount)
  summary = report.describe(plan, needed, causes, @live)
  (plan, summary, recount)
}

// Saves every pending operation, and empties the log.
pub fn Volume.checkpoint(edit self) -> ignorable Report fails Problem {
  claim if succeeds {
    every id: graph.OpId {
      result.has(id) == (old self).is_pending(id) and not @is_pending(id)
    }
  }

  claim if succeeds { @store.disk.is_flushed() }

  @check_power()
  plan = Plan.full(@live, @store)
  summary = report.describe(plan, [], [], @live)
  plan.carry_out(edit @live, edit @store)
  summary
}

// Takes a step that writes at most `budget` blocks of any kind. It saves the oldest pending
// operations that fit, and then writes pages of the next one ahead. It fails with :budget_too_small
// if something is pending and it can do neither.
pub fn Volume.write_back(edit self, budget: Size) -> ignorable Report fails Problem {
  claim if succeeds { result.writes <= budget and @is_left_by(old self, result) }

  // It saves operations in order, and leaves none that's older than one that it saved.
  claim if succeeds {
    is_rising(result.pulled.map(it => it.id)) and every left: graph.OpId {
      every saved: graph.OpId {
        if @is_pending(left) and result.has(saved) { saved < left }
      }
    }
  }

  // It only succeeds without doing anything if nothing is pending.
  claim if succeeds and result.pulled.is_empty() and result.pages_ahead == 0 {
    every id: graph.OpId { not @is_pending(id) }
  }

  claim if succeeds { @store.disk.is_flushed() }
  claim if fails and not @store.disk.is_off() { identical(self, old self) }

  @check_power()
  step = write_back.Step.within(budget, @live, @store, @stall)
  var summary = report.describe(step.plan, [], [], @live)
  summary.pages_ahead = step.pages_ahead
  summary.writes += step.pages_ahead
  step.carry_out(edit @live, edit @store)
  @stall = step.stall
  summary
}

// The smallest budget that a step would accept now. It accepts every larger one too.
pub fn Volume.least_budget(self) -> Size fails Problem {
  @check_power()
  write_back.least_budget(@live, @store)
}

// How many operations a crash would lose.
pub fn Volume.pending_count(self) -> Size { @live.pending.ops.size }

// How many bytes were passed to the appends and writes among those, whatever has become of them.
pub fn Volume.pending_bytes(self) -> Size { @live.pending.bytes_passed }

pub fn Volume.free_blocks(self) -> Size { @live.space.free_blocks }

// The disk's writes and flushes since it was formatted, or since its last crash.
pub fn Volume.traffic(self) -> Traffic { @store.disk.traffic }

// Lets this many more writes and flushes reach the disk. The call that makes the next one fails
// with :power_lost.
pub fn Volume.cut_power_after(edit self, steps: Size) { @store.cut_power_after(steps) }

// Returns the disk that a restart would find if the machine crashed now. The volume carries on.
pub fn Volume.after_crash(self, crash: Crash = :lose_all) -> Disk { @store.disk.after_crash(crash) }

fn Volume.find(self, path: Str) -> tree.Index fails Problem {
  @check_power()
  @live.tree.find(path)
}

fn Volume.check_power(self) fails Problem { @store.disk.check_power() }
