// Keeps a tally of the pages behind each pending operation, and lowers it as they're saved.
//
// Few volumes run out of unused space, so nothing is counted until someone asks. Saving one
// operation can lower a million tallies, so recounts are rationed, and a tally can be too high.
//
// A count is never less than the whole pages that any one file would write in one round, but it can
// be wrong in these ways:
// - Overwrites. A page counts each time that it's written, up to the size of its file, though one
//   write may do. If a file is written in several rounds, some of those can be missed.
// - Cuts. The pages that a cut keeps can count though they're on the disk, if the file had others
//   pending. Those that were written ahead don't.
// - Records. The log's own blocks don't count, however many operations and rounds there are. A
//   file's last, partial page only counts if the file had no other page pending.
// - More than 8 files. Only the largest are kept apart. Of the rest that are saved in one round,
//   all but one can be missed. They can also count more than once, or after they've been removed.
// - Very many dependents. If syncs or steps keep lowering the counts of thousands of operations,
//   small drops aren't passed on, so some pages that have been written still count. An operation
//   that directly needs more than 64 others can lag in the same way, and so can those that depend
//   on it.
import ./graph { Graph, Need, OpId }
import ./id_list { IdList }
import ./pending { Pending }
import ./tally { Growth, Tally }
import ./tree { NodeId }

// How many recounts can go to passing on small changes, and how many each new operation earns back.
const max_spare_recounts = 10_000
const recounts_per_operation = 4

// A recount looks at each of the operation's needs. After the first few, it has to earn those looks
// as its needs change. So only an operation with very many needs ever waits for one.
const free_recounts = 4
const looks_per_change = 64

// Those that need it may include some that have been discarded.
data Entry { tally: Tally, credit: Size, needed_by: List<OpId> = [] }

pub type Tallies {
  entries: IdList<Entry> = IdList.new(),  // An operation with no writes behind it has none.
  counted_until: OpId = 0,
  outdated: Heap<OpId> = Heap(),
  may_rise: Set<OpId> = Set(),  // These are outdated too, and their recounts aren't rationed.
  spare_recounts: Size = max_spare_recounts,
}

pub fn Tallies.new() -> Tallies { Tallies {} }

// This is as of the last update.
pub fn Tallies.pages_behind(self, id: OpId) -> Size {
  if @entries.get(id) is some(entry) { entry.tally.pages() } else { 0 }
}

// Call this when an operation has been saved.
pub inline fn Tallies.forget(edit self, id: OpId) {
  if id >= @counted_until { return }
  entry = @entries.remove(id) else return
  @mark_outdated(entry.needed_by)
  @entries.tidy()
}

// Call this when a file's writes are discarded. If they borrowed blocks, what depended on them may
// no longer depend on a removal or a cut, and then its count can rise.
pub fn Tallies.drop(edit self, ops: [OpId], graph: Graph, has_borrowed: Bool) {
  for id in reverse ops {
    entry = @entries.remove(id) else continue
    @mark_outdated(entry.needed_by, may_rise: has_borrowed)
    for need in graph.needs.at(id) { @prune(need.on) }
  }

  @entries.tidy()
}

fn Tallies.prune(edit self, id: OpId) {
  needed_by = @entries.get(id)?.needed_by else return
  if needed_by.size > 2 * @entries.size {
    @entries.at(id).needed_by = needed_by.filter(other => @entries.has(other))
  }
}

// Call this when an operation that needed a discarded one needs another in its place.
pub fn Tallies.note_need(edit self, id: OpId, on: OpId) {
  if @entries.has(id) and edit @entries.get(on) is some(needed) { needed.needed_by.push(id) }
}

// Call this when some of an operation's pages have been written ahead.
pub fn Tallies.note_written_ahead(edit self, id: OpId) {
  if @entries.has(id) { @mark_outdated([id]) }
}

// Returns the operations that are new since the last update, or whose counts have changed.
pub fn Tallies.update(edit self, graph: Graph, pending: Pending) -> List<OpId> {
  var changed = List<OpId>()

  // They come from the oldest, so an operation's needs are all done before it.
  while @outdated.pop((a, b) => a < b) is some(id) {
    if @outdated.peek() != id and @recount(id, graph, pending) { changed.push(id) }
  }

  for id in pending.ops.keys_from(@counted_until) {
    @add(id, graph.needs.at(id), pending)
    changed.push(id)
  }

  changed
}

fn Tallies.add(edit self, id: OpId, needs: [Need], pending: Pending) {
  @counted_until = id + 1
  @spare_recounts = min(@spare_recounts + recounts_per_operation, max_spare_recounts)
  tally = @count(id, needs, pending)
  if tally.is_empty() { return }
  for need in needs {
    if edit @entries.get(need.on) is some(needed) { needed.needed_by.push(id) }
  }

  @entries.push(id, Entry { tally, credit: free_recounts * needs.size })
}

// Returns whether its count has changed.
fn Tallies.recount(edit self, id: OpId, graph: Graph, pending: Pending) -> Bool {
  may_rise = not @may_rise.is_empty() and @may_rise.swap_remove(id)
  credit = @entries.get(id)?.credit else return false  // It's no longer pending.
  is_oldest = pending.ops.first_key() == id            // Then its needs have all been met.
  needs: [Need] = if is_oldest { [] } else { graph.needs.at(id) }
  if credit < needs.size and not may_rise { return false }
  tally = @count(id, needs, pending)
  edit entry = @entries.at(id)
  if not may_rise { entry.credit -= needs.size }
  if tally == entry.tally { return false }

  file = pending.node_of(pending.ops.at(id))
  is_small_change = rough_size(tally, file) == rough_size(entry.tally, file)
  has_new_count = tally.pages() != entry.tally.pages()
  entry.tally = tally
  if is_small_change and not may_rise {
    if entry.needed_by.size > @spare_recounts { return has_new_count }
    @spare_recounts -= entry.needed_by.size
  }

  @mark_outdated(@entries.at(id).needed_by, may_rise)
  has_new_count
}

// A count can only fall past a power of two a few times, so that's always passed on. That includes
// falling to 0. The second is for the sake of an operation that removes the file.
fn rough_size(tally: Tally, file: NodeId) -> (Int, Int) {
  (tally.pages().bit_width(), tally.pages(without: file).bit_width())
}

fn Tallies.mark_outdated(edit self, ids: [OpId], may_rise: Bool = false) {
  for id in ids {
    edit entry = @entries.get(id) else continue
    entry.credit += looks_per_change
    if may_rise { @may_rise.add(id) }
    @outdated.push(id, (a, b) => a < b)
  }
}

fn Tallies.count(self, id: OpId, needs: [Need], pending: Pending) -> Tally {
  (file, facts) = (pending.node_of(pending.ops.at(id)), pending.facts(id))
  var tally = Tally.new()
  for need in needs {
    needed = @entries.get(need.on) else continue
    tally.include(needed.tally, in_earlier_round: need.reason is :reused_blocks)
    if need.reason is :contents { tally.follow(needed.tally) }
    tally.trim(file, facts.replaced)
  }

  match facts.verb {
    :append | :write | :resize => tally.change(id, file, facts.growth)
    :remove => tally.remove(id, file)
    :rename => if facts.replaced is some(replaced) { tally.remove(id, replaced) }
    :create | :make_folder => {}
  }

  tally.trim(file, facts.replaced)
  tally
}
