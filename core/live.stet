// The volume as its users see it, and the pending operations that set it apart from what's saved.
//
// Its parts follow an operation's life. Those in names and writes make one, which Live.add records.
// It then stays pending until it's dropped by discard, or retired by saving.
part live/names, live/writes, live/discard, live/saving

import ./block_map { Moves }
import ./cache { Cache, Collected, Pages, read_saved }
import ./contents { Write }
import ./dependencies { Act, Latest }
import ./disk { Block, Disk, block_size, blocks_for }
import ./early_rounds { EarlyRounds, Recount }
import ./graph { Graph, Need, OpId }
import ./id_list { is_rising, position }
import ./layout { Layout }
import ./logged_tails { LoggedTails }
import ./pending { Facts, Pending }
import ./problem { Problem }
import ./proofs/history {
  Books, History, are_reuses, effect_is_right, effect_keeps_lines, is_reached,
}
import ./proofs/things { Effect, Reliance, folder_of }
import ./records { Link, Record }
import ./rounds { can_go_next }
import ./saved_ends { SavedEnds }
import ./space { Space }
import ./table { block_number_size, entry_size }
import ./tail_versions { TailVersions, tail_change }
import ./tally { Growth }
import ./tree { Body, Index, Kind, Place, Tree, last_name }
import ./undo { Borrowed, Undo }

// Each field's default is right for a volume with nothing pending and an empty log. That's what a
// checkpoint leaves, so retire_all resets every field that it doesn't name.
pub type Live {
  pub readonly tree: Tree,
  pub readonly space: Space,
  pub readonly pending: Pending = Pending.new(),
  pub readonly graph: Graph = Graph.new(),
  pub readonly latest: Latest = Latest.new(),
  pub readonly cache: Cache = Cache.new(),
  pub readonly saved_ends: SavedEnds = SavedEnds.new(),
  pub readonly logged_tails: LoggedTails = LoggedTails.new(),
  pub readonly tail_versions: TailVersions = TailVersions.new(),
  pub readonly early_rounds: EarlyRounds = EarlyRounds.new(),

  // Files whose last block has bytes past their end that are still saved, and the operation that
  // cut those off. An append has to move to a new block, or it would write over them. If the
  // index is reused, the new file's first write takes it out.
  cut_short: Map<Index, OpId> = Map(),

  pub readonly history: ProofOnly<History> = proof_only(History {}),
}
  claim every id: OpId { @pending.ops.has(id) == @graph.needs.has(id) }
  claim @latest.is_sound() and @history.is_chained(@graph, @latest)
  claim @history.is_in_line(@graph, @latest, @pending)

spec fn Live.books(self) -> Books {
  Books { history: @history, graph: @graph, latest: @latest, pending: @pending, tree: @tree }
}

// The same operations are pending, and they have the same needs and history.
spec fn Live.has_same_ops(self, before: Live) -> Bool {
  identical(@graph, before.graph)
    and identical(@latest, before.latest)
    and @history == before.history
    and @pending.has_same_ops(before.pending)
}

// There is one new operation, which has this effect, and the right needs for what it relies on.
spec fn Live.has_recorded(self, before: Live, reliance: Reliance, effect: Effect) -> Bool {
  @history == before.history.after(effect)
    and @graph.has_added(before.graph)
    and @graph.needs.get(before.graph.next_id) is some(needs)
    and before.history.are_right_with_reuse(before.graph, before.tree, reliance, needs)
}

pub fn Live.new(take tree: Tree, layout: Layout) -> Live fails Problem {
  Live { space: Space.left_by(tree, layout), logged_tails: LoggedTails.found_in(tree), tree }
}

pub fn Live.read(self, disk: Disk, path: Str, offset: Size, count: Size) -> List<u8> fails Problem {
  node = @tree.find(path)
  file = @tree.contents(node)
  (from, to) = (min(offset, file.size), min(offset + count, file.size))
  if @latest.last_write(node) is none and read_saved(disk, file, from, to) is some(bytes) {
    return bytes
  }

  @cache.read(disk, file, from, to)
}

// How many of a pending operation's pages are still part of their file.
pub fn Live.current_pages(self, id: OpId) -> Int {
  @pending.blocks_of(@pending.ops.at(id)).count(block => @cache.is_current(block, id))
}

// Makes an operation pending, once the tree has accepted it. It needs the latest operations for all
// that it relies on, as of before the call, and those whose space it reuses. The blocks are those
// that it has whole pages for.
inline fn Live.add(
  edit self,
  before: ProofOnly<Live>,
  act: Act,
  edit facts: Facts,
  paths: Str,
  record: Record,
  take needs: List<Need>,
  reuses: [Need] = [],
  freed: [Block] = [],
  blocks: [Block] = [],
  patches: [u8] = [],
) -> ignorable OpId {
  spec reliance = Reliance.of(old facts.node, act)
  spec effect = Effect.of(before.graph.next_id, old facts.node, act)
  proved require @has_same_ops(before) and facts.verb.is_write() == (act is :write)
  proved require @latest.are_needs(before.tree, reliance, needs) and are_reuses(reuses)
  proved require act is not :write or needs == @latest.needs_of_write(facts.node)
  claim result == effect.op and @has_recorded(before, reliance, effect)
  claim @graph.needs.get(result) == some(old needs + reuses)
  claim every id: OpId {
    @pending.is_write(id) == if id == result { act is :write } else { (old @pending).is_write(id) }
  }

  claim identical(self, Live {
    ..old self,
    graph: @graph,
    space: @space,
    pending: @pending,
    cache: @cache,
    latest: @latest,
    history: @history,
  })

  if not reuses.is_empty() { needs.extend(reuses) }
  facts.held_blocks = u32(freed.size)
  facts.frees_unsaved = not patches.is_empty()
  for block in freed {
    if @cache.set_aside(block) { facts.frees_unsaved = true }
  }

  op = @graph.add(needs)  // allow(slow-guard): it's one pass over a list that was just built.
  @space.hold(facts)
  @pending.push(
    op,
    facts,
    paths,
    (edit out) => records.put(edit out, record),
    patches,
    blocks,
    freed,
  )
  @latest.note(op, facts.node, act)

  proof effect_is_right(before.books(), @graph, @latest, reliance, effect, old needs)
  proof effect_keeps_lines(before.books(), @graph, @latest, @pending, reliance, effect)
  @history = proof_only(@history.after(effect))
  op
}

// Call this when a step has looked past this many holes among the operations.
pub fn Live.note_holes_passed(edit self, count: Size) {
  claim identical(@graph, old @graph)

  @pending.note_holes_passed(count)
}

pub fn Live.keep_recount(edit self, take recount: Recount) {
  claim identical(self, Live { ..old self, early_rounds: @early_rounds })

  @early_rounds.update(recount, @graph)
}
