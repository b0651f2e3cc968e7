// The package as it was before it was tuned, less its claims. It's the plain version that
// tests/agreement.tests compares the fast one with, so the two must never share code. If a rule
// changes, change it here too.
import ./disk
import ./graph
import ./layout { Layout }
import ./live { Live }
import ./plan { Plan }
import ./problem
import ./report
import ./store { Store }
import ./tree

pub type Crash = disk.Crash
pub type Disk = disk.Disk
pub type Kind = tree.Kind
pub type Problem = problem.Problem
pub type Traffic = disk.Traffic

// A report, and its parts.
pub type Report = report.Report
pub type Method = report.Method
pub type Pulled = report.Pulled
pub type Operation = live.Operation
pub type Cause = graph.Cause
pub type Reason = graph.Reason

pub const block_size = disk.block_size

// A longer log is compacted less often, but takes longer to replay.
const max_default_log_blocks = 8192

pub type Volume { live: Live, store: Store }

// Makes an empty volume on a new disk. By default the log and the names each get a 64th of it, the
// log up to 32 MiB. A file or folder takes 33 bytes of the room for names, plus its name.
pub fn Volume.format(block_count: u32, log_blocks: u32? = none, name_blocks: u32? = none) -> Volume
    fails Problem {
  share = max(block_count / 64, 1)
  layout = Layout {
    block_count,
    log_blocks: log_blocks else min(share, max_default_log_blocks),
    name_blocks: name_blocks else share,
  }

  store = Store.format(layout)
  Volume { live: Live.new(tree.Tree.new(), layout), store }
}

// Recovers the volume that's on a disk, by replaying its log.
pub fn Volume.mount(take found: Disk) -> Volume fails Problem {
  (store, saved) = Store.mount(found)
  Volume { live: Live.new(saved, store.header.layout), store }
}

pub fn Volume.make_folder(edit self, path: Str) fails Problem {
  @check_power()
  @live.create(path, :folder)
}

// Makes an empty file. It fails if the name is taken.
pub fn Volume.create(edit self, path: Str) fails Problem {
  @check_power()
  @live.create(path, :file)
}

pub fn Volume.append(edit self, path: Str, bytes: [u8]) fails Problem {
  @check_power()
  @live.append(@store.disk, path, bytes)
}

// A gap between the file's end and the offset gets zeros. Saved bytes aren't written over, so an
// overwrite needs a free block for each one that it touches.
pub fn Volume.write(edit self, path: Str, offset: Size, bytes: [u8]) fails Problem {
  @check_power()
  @live.write(@store.disk, path, offset, bytes)
}

// Cuts a file short, or extends it with zeros.
pub fn Volume.resize(edit self, path: Str, size: Size) fails Problem {
  @check_power()
  @live.resize(@store.disk, path, size)
}

pub fn Volume.discard(edit self, path: Str) -> Size fails Problem {
  @check_power()
  var trial = copy @live
  count = trial.discard(path)
  @live = trial
  count
}

// As in POSIX, a file replaces any file at the destination, and a folder any empty folder.
pub fn Volume.rename(edit self, from: Str, to: Str) fails Problem {
  @check_power()
  @live.rename(from, to)
}

// Removes a file or an empty folder.
pub fn Volume.remove(edit self, path: Str) fails Problem {
  @check_power()
  @live.remove(path)
}

// Returns `count` bytes, or fewer if the file ends first. By default that's the whole file.
pub fn Volume.read(self, path: Str, offset: Size = 0, count: Size? = none) -> List<u8>
    fails Problem {
  @check_power()
  @live.read(@store.disk, path, offset, count else @file_size(path))
}

pub fn Volume.file_size(self, path: Str) -> Size fails Problem {
  @live.tree.contents(@find(path)).size
}

// Returns none if there's nothing at the path.
pub fn Volume.kind(self, path: Str) -> Kind? fails Problem {
  node = @find(path) catch :missing { return none }
  if @live.tree.nodes[node].body is :file(_) { :file } else { :folder }
}

// Returns the names in a folder, sorted by their bytes.
pub fn Volume.list(self, path: Str) -> List<Text> fails Problem {
  @live.tree.entries(@find(path)).keys().sorted()
}

// Makes a file's bytes and its path survive a crash. For a folder, it saves its path and the names
// in it, which is how to save a removal, but not the bytes of its files.
pub fn Volume.sync(edit self, path: Str) -> ignorable Report fails Problem {
  (plan, summary) = @plan_sync(path)
  plan.carry_out(edit @live, edit @store)
  summary
}

// Returns the report that a sync would, and saves nothing.
pub fn Volume.explain(self, path: Str) -> Report fails Problem { @plan_sync(path).1 }

fn Volume.plan_sync(self, path: Str) -> (Plan, Report) fails Problem {
  causes = @live.graph.closure(@live.latest.needs_of_sync(@live.tree, @find(path)))
  plan = Plan.cheapest(@live, @store, causes.keys().sorted())
  summary = report.describe(plan, causes, @live)
  (plan, summary)
}

// Saves every pending operation, and empties the log.
pub fn Volume.checkpoint(edit self) -> ignorable Report fails Problem {
  @check_power()
  plan = Plan.full(@live, @store)
  summary = report.describe(plan, Map(), @live)
  plan.carry_out(edit @live, edit @store)
  summary
}

// Saves the longest run that fits, however far it has to look, and writes ahead with what's left.
pub fn Volume.write_back(edit self, budget: Size) -> ignorable Report fails Problem {
  @check_power()
  ops = @live.pending.keys().sorted()
  var count = ops.size
  while Plan.oldest(@live, @store, count).writes() > budget { count -= 1 }
  plan = Plan.oldest(@live, @store, count)
  summary = report.describe(plan, Map(), @live)
  plan.carry_out(edit @live, edit @store)

  next = ops.get(count) else return summary
  ahead = min(budget - plan.writes(), @live.pending[next].pages.size)
  if count == 0 and ahead == 0 { fail :budget_too_small }
  if ahead > 0 { @store.write_ahead(@live.take_pages_ahead(next, ahead)) }
  Report { ..summary, writes: summary.writes + ahead, pages_ahead: ahead }
}

// It just tries each budget in turn.
pub fn Volume.least_budget(self) -> Size fails Problem {
  var trial = copy self, budget: Size = 0
  loop {
    _ = trial.write_back(budget) catch :budget_too_small {
      budget += 1
      continue
    }

    return budget
  }
}

// How many operations a crash would lose.
pub fn Volume.pending_count(self) -> Size { @live.pending.size }

pub fn Volume.free_blocks(self) -> Size { @live.space.free_blocks }

// The disk's writes and flushes since it was formatted, or since its last crash.
pub fn Volume.traffic(self) -> Traffic { @store.disk.traffic }

// Lets this many more writes and flushes reach the disk. The call that makes the next one fails
// with :power_lost.
pub fn Volume.cut_power_after(edit self, steps: Size) { @store.cut_power_after(steps) }

// Returns the disk that a restart would find if the machine crashed now. The volume carries on.
pub fn Volume.after_crash(self, crash: Crash = :lose_all) -> Disk { @store.disk.after_crash(crash) }

fn Volume.find(self, path: Str) -> tree.NodeId fails Problem {
  @check_power()
  @live.tree.find(path)
}

fn Volume.check_power(self) fails Problem { @store.disk.check_power() }
