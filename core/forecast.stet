// How many writes it would take to save a run of the oldest operations, as the run grows.
//
// A longer run can cost less, so a step has to try many. This gives a plan's count for each without
// making one, and only reads an operation's record if the run's pages are within the limit.
import ./batch_size { BatchSize }
import ./cost { LogRoom, saved_table_size, table_cost }
import ./graph { OpId }
import ./live { Live }
import ./logged_tails { LaterTails }
import ./page_set { PageSet }
import ./pending { Op }
import ./rounds { reuses_since }
import ./space { has_lent }
import ./store { Store }

pub type Forecast {
  limit: Size,
  pub readonly ops: List<OpId> = [],
  pub readonly starts: List<OpId> = [],  // Of the rounds after the first.

  // Where the last round begins, and where it will end if another has to follow it.
  begun: Boundary,
  next: Boundary,
  round: LastRound = LastRound {},

  // What a compaction at the end of the run would write. The tails are only counted for one.
  table_size: Size,
  tails: LaterTails,
  tails_until: Size = 0,

  // The least by which the limit is passed, for the pages of any run that has some of the first
  // operation's.
  least_excess: Int = Size.largest(),
  has_first_pages: Bool = true,
}

// A place between rounds: the operations and writes before it, and the room that's left in the log.
data Boundary {
  op_count: Size = 0,
  writes: Int = 0,
  room: LogRoom,
  follows_compaction: Bool = false,
}

data LastRound {
  pages: PageSet = PageSet.new(),
  lasting_pages: Size = 0,  // It has at least this many that no pending operation replaces.
  records: BatchSize = BatchSize.new(),
  record_count: Size = 0,
  has_lender: Bool = false,  // Until it has, no operation's needs have to be gone through.
}

pub fn Forecast.new(live: Live, store: Store, limit: Size) -> Forecast {
  start = Boundary { room: LogRoom.of(store.log) }
  saved_size = saved_table_size(live.tree, live.pending)
  tails = LaterTails.from(live.logged_tails)
  Forecast { limit, begun: start, next: start, table_size: saved_size, tails }
}

// No longer run takes fewer writes than this.
pub fn Forecast.floor(self) -> Int { @begun.writes + @round.lasting_pages + 1 }

// If no run has fitted, none will until this many of the first operation's pages are written ahead.
pub fn Forecast.excess_pages(self) -> Int {
  // The floor may be all that has ruled out the longer runs.
  if @has_first_pages and @floor() > @limit { 0 } else { @least_excess }
}

// Adds the next operation. Returns the run's writes, or none if they're over the limit.
pub fn Forecast.add(edit self, id: OpId, live: Live) -> Size? {
  claim @ops == old @ops + [id]

  if @round.has_lender
      and @ops.get(@begun.op_count) is some(first)
      and reuses_since(live.graph, id, first) {
    @begin_round(id, live)
  }

  op = live.pending.ops.at(id)
  @ops.push(id)
  @table_size += op.facts.table_growth
  @round.add_pages(id, live, @limit)
  if @has_first_pages and @least_excess > 0 { @count_excess(op, live) }
  end = @end(live)

  // What frees no blocks can wait for the next round, where its pages may be replaced.
  if not live.pending.freed(op).is_empty() { @next = end }
  if end.writes <= @limit { end.writes } else { none }
}

// Writing those pages ahead does nothing for a run that has replaced them all.
fn Forecast.count_excess(edit self, last: Op, live: Live) {
  if last.facts.frees_unsaved and @starts.is_empty() {
    first = live.pending.ops.at(@ops[0])
    (from, count) = (Int(first.facts.growth.first_page), first.facts.growth.whole_pages)
    @has_first_pages = @round.pages.has_any(live.pending.node_of(first), from, from + count)
  }

  if @has_first_pages {
    @least_excess = min(@least_excess, @begun.writes + @round.pages.size + 1 - @limit)
  }
}

fn Forecast.begin_round(edit self, borrower: OpId, live: Live) {
  (@begun, @round) = (@next, LastRound {})
  @starts.push(@ops.get(@begun.op_count) else borrower)
  if @begun.follows_compaction {
    // That wrote every tail so far, so the next one only has those of later operations.
    (@tails, @tails_until) = (LaterTails.from_compaction(), @begun.op_count)
  }

  for id in @ops[@begun.op_count..] { @round.add_pages(id, live, @limit) }
}

fn LastRound.add_pages(edit self, id: OpId, live: Live, limit: Size) {
  op = live.pending.ops.at(id)
  file = live.pending.node_of(op)
  if has_lent(op.facts, live.pending.freed(op)) { @has_lender = true }
  match op.facts.verb {
    :append | :write | :resize => {
      growth = op.facts.growth
      end = Int(growth.first_page) + growth.whole_pages
      @pages.add(file, growth.first_page, end)
      @pages.remove(file, if growth.has_tail() { end } else { growth.blocks_left })
    }
    :remove => @pages.remove(file, 0)
    :rename => if op.facts.replaced is some(replaced) { @pages.remove(replaced, 0) }
    :create | :make_folder => {}
  }

  for block in live.pending.blocks_of(op) {
    if @lasting_pages >= limit or not live.cache.is_current(block, id) { break }
    @lasting_pages += 1
  }
}

// Ends the last round here. It stops counting once the writes are sure to be over the limit.
fn Forecast.end(edit self, live: Live) -> Boundary {
  before = @begun.writes + @round.pages.size
  too_costly = Boundary { op_count: @ops.size, writes: @limit + 1, room: @begun.room }
  if before >= @limit { return too_costly }

  for id in @ops[@begun.op_count + @round.record_count..] {
    @round.records.add(live.pending, id)
    @round.record_count += 1
  }

  var room = @begun.room
  if room.place(@round.records.bytes) is :commit(blocks) {
    return Boundary { op_count: @ops.size, writes: before + blocks, room }
  }

  if before + table_cost(@table_size, tails: 0) > @limit { return too_costly }
  writes = before + table_cost(@table_size, @count_tails(live))
  Boundary { op_count: @ops.size, writes, room, follows_compaction: true }
}

fn Forecast.count_tails(edit self, live: Live) -> Size {
  for id in @ops[@tails_until..] {
    @tails.add(live.pending, live.pending.ops.at(id), live.logged_tails)
  }

  @tails_until = @ops.size
  @tails.count
}
