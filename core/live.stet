// The volume as its users see it, and the pending operations that set it apart from what's saved.
import ./block_map { Moves }
import ./cache { Cache, Collected, Pages, read_saved }
import ./contents { Write }
import ./dependencies { Act, Latest }
import ./disk { Block, Disk, block_size, blocks_for }
import ./early_rounds { EarlyRounds, Recount }
import ./graph { Graph, Need, OpId }
import ./id_list { is_rising, position }
import ./layout { Layout }
import ./logged_tails as tail_starts { LoggedTails }
import ./pending { Facts, Pending }
import ./problem { Problem }
import ./proofs/history {
  Books, History, are_reuses, is_reached, effect_is_right, effect_keeps_lines,
}
import ./proofs/things { Effect, Reliance, folder_of }
import ./records { Link, Record }
import ./rounds { can_go_next }
import ./saved_ends { SavedEnds }
import ./space { Space }
import ./table { block_number_size, entry_size }
import ./tail_versions { TailVersions, tail_change }
import ./tally { Growth }
import ./tree { Body, Index, Kind, Place, Tree, last_name }
import ./undo { Borrowed, Undo }

// Each field's default is right for a volume with nothing pending and an empty log. That's what a
// checkpoint leaves, so it gives them all their defaults again.
pub type Live {
  pub readonly tree: Tree,
  pub readonly space: Space,
  pub readonly pending: Pending = Pending.new(),
  pub readonly graph: Graph = Graph.new(),
  pub readonly latest: Latest = Latest.new(),
  pub readonly cache: Cache = Cache.new(),
  pub readonly saved_ends: SavedEnds = SavedEnds.new(),
  pub readonly logged_tails: LoggedTails = LoggedTails.new(),
  pub readonly tail_versions: TailVersions = TailVersions.new(),
  pub readonly early_rounds: EarlyRounds = EarlyRounds.new(),

  // Files whose last block has bytes past their end that are still saved, and the operation that
  // cut those off. An append has to move to a new block, or it would write over them. If the
  // index is reused, the new file's first write takes it out.
  cut_short: Map<Index, OpId> = Map(),

  pub readonly history: ProofOnly<History> = proof_only(History {}),
}
  claim every id: OpId { @pending.ops.has(id) == @graph.needs.has(id) }
  claim @latest.is_sound() and @history.is_chained(@graph, @latest)
  claim @history.is_in_line(@graph, @latest, @pending)

spec fn Live.books(self) -> Books {
  Books { history: @history, graph: @graph, latest: @latest, pending: @pending, tree: @tree }
}

// The same operations are pending, and they have the same needs and history.
spec fn Live.has_same_ops(self, before: Live) -> Bool {
  identical(@graph, before.graph)
    and identical(@latest, before.latest)
    and @history == before.history
    and @pending.has_same_ops(before.pending)
}

// There is one new operation, which has this effect, and the right needs for what it relies on.
spec fn Live.has_recorded(self, before: Live, reliance: Reliance, effect: Effect) -> Bool {
  @history == before.history.after(effect)
    and @graph.has_added(before.graph)
    and @graph.needs.get(before.graph.next_id) is some(needs)
    and before.history.are_right_with_reuse(before.graph, before.tree, reliance, needs)
}

spec fn Live.has_written(self, before: Live, node: Index) -> Bool {
  @has_recorded(before, Reliance.of_write(node), Effect.of_write(before.graph.next_id, node))
}

pub fn Live.new(take tree: Tree, layout: Layout) -> Live fails Problem {
  Live { space: Space.left_by(tree, layout), logged_tails: LoggedTails.found_in(tree), tree }
}

// In each of these, nothing can fail once the tree has accepted the change.

pub fn Live.create(edit self, path: Str, kind: Kind) fails Problem {
  claim if fails { identical(self, old self) }
  claim if succeeds {
    place = (old @tree).place_of(path)
    @tree.occupant(place) is some(node)
      and @has_recorded(
        old self,
        Reliance.of_create(place),
        Effect.of_create(old @graph.next_id, node, place, kind),
      )
  }

  place = @tree.place_of(path)
  room = entry_size + place.name.size
  if room > @space.free_name_room and @tree.occupant(place) is none { fail :names_full }
  needs = @latest.needs_of_create(@tree, place)
  record = Record { node: @tree.next_id, change: :create(@link(place), kind) }
  node = @tree.add(record.node, place, Body.empty(kind))
  @saved_ends.forget(node)

  var reuses = List<Need>()
  @space.take_name_room(room, @graph, edit @pending, edit reuses)
  var facts = Facts { verb: if kind is :file { :create } else { :make_folder }, node }
  facts.table_growth = room
  @add(proof_only(old self), :create(place, kind), edit facts, path, record, needs, reuses)
}

pub fn Live.rename(edit self, from: Str, to: Str) fails Problem {
  claim if fails { identical(self, old self) }
  claim if succeeds {
    (node, place) = ((old @tree).find(from), (old @tree).place_of(to))
    occupant = (old @tree).occupant(place)
    vacated = Place { folder: folder_of(old @tree, node), name: last_name(from) }
    effect = Effect.of_move(old @graph.next_id, node, vacated, place, occupant)
    if occupant == node {
      identical(self, old self)
    } else {
      @has_recorded(old self, Reliance.of_move(node, place, occupant), effect)
    }
  }

  node = @tree.find(from)
  place = @tree.place_of(to)
  occupant = @tree.occupant(place)
  if occupant == node { return }
  vacated = Place { folder: @tree.node(node).folder, name: last_name(from) }
  growth = (if occupant is none { place.name.size } else { -entry_size }) - vacated.name.size
  if growth > @space.free_name_room {
    @tree.check_movable(node, place.folder)  // Room is only to blame if more would help.
    fail :names_full
  }

  needs = @latest.needs_of_move(@tree, node, place, occupant)
  var freed = List<Block>(), reuses = List<Need>()
  var facts = Facts {
    verb: :rename,
    node,
    size: from.size,
    vacated_folder: vacated.folder,
    replaced: occupant.map(other => @tree.node(other).id),
    held_name_room: max(-growth, 0),
  }

  if occupant is some(other) and @tree.ends_within_page(other) { facts.tail = :replaced }
  @tail_versions.keep_through(edit @tree, occupant, (edit it) => it.move(node, place, edit freed))
  facts.table_growth = growth - freed.size * block_number_size
  @space.take_name_room(max(growth, 0), @graph, edit @pending, edit reuses)
  record = Record { node: @tree.node(node).id, change: :move(@link(place)) }
  act = Act.move(vacated, place, occupant)
  @add(proof_only(old self), act, edit facts, from + to, record, needs, reuses, freed)
}

pub fn Live.remove(edit self, path: Str) fails Problem {
  claim if fails { identical(self, old self) }
  claim if succeeds {
    node = (old @tree).find(path)
    vacated = Place { folder: folder_of(old @tree, node), name: last_name(path) }
    @has_recorded(
      old self,
      Reliance.of_removal(node),
      Effect.of_removal(old @graph.next_id, node, vacated),
    )
  }

  node = @tree.find(path)
  vacated = Place { folder: @tree.node(node).folder, name: last_name(path) }
  record = Record { node: @tree.node(node).id, change: :remove }
  held_name_room = entry_size + vacated.name.size
  var facts = Facts { verb: :remove, node, vacated_folder: vacated.folder, held_name_room }
  if @tree.ends_within_page(node) { facts.tail = :replaced }
  var freed = List<Block>()
  @tail_versions.keep_through(edit @tree, node, (edit it) => it.remove(node, edit freed))

  facts.table_growth = -held_name_room - freed.size * block_number_size
  needs = @latest.needs_of_removal(node)
  @add(proof_only(old self), :remove(vacated), edit facts, path, record, needs, freed: freed)
}

fn Live.link(self, place: Place) -> Link {
  from place

  Link { folder: @tree.node(place.folder).id, name: place.name }
}

pub fn Live.read(self, disk: Disk, path: Str, offset: Size, count: Size) -> List<u8> fails Problem {
  node = @tree.find(path)
  file = @tree.contents(node)
  (from, to) = (min(offset, file.size), min(offset + count, file.size))
  if @latest.last_write(node) is none and read_saved(disk, file, from, to) is some(bytes) {
    return bytes
  }

  @cache.read(disk, file, from, to)
}

// How many of a pending operation's pages are still part of their file.
pub fn Live.current_pages(self, id: OpId) -> Int {
  @pending.blocks_of(@pending.ops.at(id)).count(block => @cache.is_current(block, id))
}

pub fn Live.append(edit self, disk: Disk, path: Str, bytes: [u8]) fails Problem {
  claim if fails and not fails :damaged { identical(self, old self) }
  claim if succeeds and not bytes.is_empty() { @has_written(old self, (old @tree).find(path)) }

  node = @tree.find(path)
  size = @tree.contents(node).size
  if not bytes.is_empty() {
    @put(disk, Facts { verb: :append, node, size: bytes.size }, path, size, bytes)
  }
}

pub fn Live.write(edit self, disk: Disk, path: Str, offset: Size, bytes: [u8]) fails Problem {
  claim if fails and not fails :damaged { identical(self, old self) }
  claim if succeeds and not bytes.is_empty() { @has_written(old self, (old @tree).find(path)) }

  node = @tree.find(path)
  _ = @tree.contents(node)
  if not bytes.is_empty() {
    @put(disk, Facts { verb: :write, node, size: bytes.size }, path, offset, bytes)
  }
}

pub fn Live.resize(edit self, disk: Disk, path: Str, size: Size) fails Problem {
  claim if fails and not fails :damaged { identical(self, old self) }
  claim if succeeds {
    node = (old @tree).find(path)
    (old @tree).contents(node).size == size or @has_written(old self, node)
  }

  node = @tree.find(path)
  old_size = @tree.contents(node).size
  facts = Facts { verb: :resize, node, size }
  if size > old_size { @put(disk, facts, path, size, []) }
  if size < old_size {
    op = @change_contents(facts, path, Write.cut_to(size))
    @cut_short[node] = op
  }
}

// Saved bytes are never written over. An append fills up the file's last block, and every other
// page that's touched goes in a new one.
fn Live.put(edit self, disk: Disk, facts: Facts, path: Str, offset: Size, bytes: [u8])
    fails Problem {
  proved require facts.verb.is_write()
  claim if fails and not fails :damaged { identical(self, old self) }
  claim if succeeds { @has_written(old self, facts.node) }

  file = @tree.contents(facts.node)
  end = Size.of(offset + bytes.size) else fail :volume_full
  size = max(file.size, end)
  first = min(offset, file.size) / block_size
  keeps_block =
    offset >= file.size and file.size % block_size != 0 and not @cut_short.has(facts.node)
  if keeps_block and end / block_size == first {
    gap = List.filled(offset - file.size, u8(0))
    tail = if gap.is_empty() { bytes } else { (gap + bytes)[..] }
    @change_contents(facts, path, Write { size, first: first + 1, tail })
    return
  }

  var blocks: List<Block> = if keeps_block { [file.blocks[first]] } else { [] }
  wanted = blocks_for(end) - first - blocks.size
  if wanted > @space.free_blocks { fail :volume_full }

  var reuses = List<Need>(), patches = List<u8>()
  file_id = @tree.node(facts.node).id
  @space.take_blocks(wanted, file_id, @graph, edit @pending, edit reuses, edit blocks)
  tail = @cache.write(@graph.next_id, disk, file, offset, bytes, blocks, edit patches)
  write = Write { size, first, blocks, tail }
  if write.reaches_last_page() { @cut_short.swap_remove(facts.node) }
  whole = blocks[..blocks.size - Int(not tail.is_empty())]
  @change_contents(facts, path, write, whole, patches, reuses)
}

// Applies a write and makes it pending. The blocks are those that it has whole pages for.
fn Live.change_contents(
  edit self,
  call: Facts,
  path: Str,
  write: Write,
  blocks: [Block] = [],
  patches: [u8] = [],
  reuses: [Need] = [],
) -> ignorable OpId fails Problem {
  proved require call.verb.is_write() and are_reuses(reuses)
  claim if fails { identical(self, old self) }
  claim if succeeds { @has_written(old self, call.node) }

  needs = @latest.needs_of_write(call.node)
  var facts = call, freed = List<Block>()
  blocks_before = @tree.totals.blocks
  file = @tree.contents(call.node)
  end = @saved_ends.at_risk(@graph.next_id, call.node, file, write)
  facts.tail = tail_change(write, file.size)
  at_risk: Index? = if write.only_adds_to(file.size) { none } else { call.node }
  @tail_versions.keep_through(
    edit @tree,
    at_risk,
    (edit it) => it.write(call.node, write, edit freed),
  )
  if take end is some(kept) { @saved_ends.keep(call.node, kept) }
  facts.table_growth = (@tree.totals.blocks - blocks_before) * block_number_size
  facts.growth = Growth {
    first_page: u32(write.first),
    whole_pages: u32(blocks.size),
    tail_size: u16(write.tail.size),
    reaches_last_page: write.reaches_last_page(),
    blocks_left: u32(blocks_for(write.size)),
  }

  recorded = Write { ..write, tail: if facts.omits_tail() { [] } else { write.tail } }
  record = Record { node: @tree.node(call.node).id, change: :write(recorded) }
  op = @add(
    proof_only(old self),
    :write,
    edit facts,
    path,
    record,
    needs,
    reuses,
    freed,
    blocks,
    patches,
  )
  if facts.omits_tail() { @tail_versions.add(record.node, op) }
  op
}

// Makes an operation pending, once the tree has accepted it. It needs the latest operations for all
// that it relies on, as of before the call, and those whose space it reuses. The blocks are those
// that it has whole pages for.
inline fn Live.add(
  edit self,
  before: ProofOnly<Live>,
  act: Act,
  edit facts: Facts,
  paths: Str,
  record: Record,
  take needs: List<Need>,
  reuses: [Need] = [],
  freed: [Block] = [],
  blocks: [Block] = [],
  patches: [u8] = [],
) -> ignorable OpId {
  spec reliance = Reliance.of(old facts.node, act)
  spec effect = Effect.of(before.graph.next_id, old facts.node, act)
  proved require @has_same_ops(before) and facts.verb.is_write() == (act is :write)
  proved require @latest.are_needs(before.tree, reliance, needs) and are_reuses(reuses)
  proved require act is not :write or needs == @latest.needs_of_write(facts.node)
  claim result == effect.op and @has_recorded(before, reliance, effect)
  claim identical(@tree, old @tree)

  if not reuses.is_empty() { needs.extend(reuses) }
  facts.held_blocks = u32(freed.size)
  facts.frees_unsaved = not patches.is_empty()
  for block in freed {
    if @cache.set_aside(block) { facts.frees_unsaved = true }
  }

  op = @graph.add(needs)  // allow(slow-guard): it's one pass over a list that was just built.
  @space.hold(facts)
  @pending.push(
    op,
    facts,
    paths,
    (edit out) => records.put(edit out, record),
    patches,
    blocks,
    freed,
  )
  @latest.note(op, facts.node, act)

  proof effect_is_right(before.books(), @graph, @latest, reliance, effect, old needs)
  proof effect_keeps_lines(before.books(), @graph, @latest, @pending, reliance, effect)
  @history = proof_only(@history.after(effect))
  op
}

pub spec fn Live.is_pending_write(self, node: Index, id: OpId) -> Bool {
  @history.has(:bytes(node), id) and @pending.is_write(id)
}

// The file's pending writes are gone, and no other operation has come or gone.
pub spec fn Live.has_dropped(self, before: Live, node: Index) -> Bool {
  @graph.next_id == before.graph.next_id and every id: OpId {
    @pending.ops.has(id) == (before.pending.ops.has(id) and not before.is_pending_write(node, id))
  }
}

// Drops a file's pending writes, and returns how many there were.
pub fn Live.discard(edit self, path: Str) -> Size fails Problem {
  claim if fails { identical(self, old self) }
  claim if succeeds { @has_dropped(old self, (old @tree).find(path)) }
  claim if succeeds { result == old @pending.ops.size - @pending.ops.size }

  node = @tree.find(path)
  file = @tree.contents(node)
  (ops, create) = @pending_writes(node)
  oldest = ops.first() else return 0
  var end = @saved_ends.find(oldest, node, file, @pending.record(@pending.ops.at(oldest)))
  undo = Undo.of(ops, file, end.size, @graph, @pending, @space.loans)
  if undo.reclaimed.size > @space.unused_blocks() + undo.unused.size { fail :volume_full }

  @space.undo(ops, undo, @graph, edit @pending)
  @drop_writes(node, ops, create)
  @pass_on_needs(undo.borrowed)
  @reclaim(undo.reclaimed)
  @early_rounds.note_dropped(ops, undo.borrowed, @graph, @pending)
  if not @logged_tails.belongs_in_tree(node) { end.tail.clear() }
  @tree.restore(node, end.size, undo.pages, take end.tail)
  @saved_ends.forget(node)
  @cut_short.swap_remove(node)
  ops.size
}

spec fn Live.are_unsaved(self, node: Index, writes: [OpId], create: OpId?) -> Bool {
  every id: OpId {
    writes.has(id) == @is_pending_write(node, id)
      and (create == id) == (@history.is_unsaved(@graph, node, id) and not @pending.is_write(id))
  }
}

// Returns a file's pending writes from the oldest, and its create if that's pending too.
fn Live.pending_writes(self, node: Index) -> (List<OpId>, OpId?) {
  claim @are_unsaved(node, result.0, result.1)

  var writes = List<OpId>(), next = @latest.last_write(node)
  while next is some(id) and @pending.ops.get(id) is some(op) {
    invariant next is not some(at) or @history.has(:bytes(node), at)
    invariant every write in writes { @is_pending_write(node, write) }
    invariant every other: OpId {
      if @history.is_unsaved(@graph, node, other) {
        writes.has(other) or is_reached(@graph, other, next)
      }
    }

    if not op.facts.verb.is_write() { return (writes.reversed(), id) }
    writes.push(id)
    next = @graph.previous_write(id)
  }

  (writes.reversed(), none)
}

fn Live.drop_writes(edit self, node: Index, ops: [OpId], create: OpId?) {
  proved require @are_unsaved(node, ops, create)
  claim @has_dropped(old self, node) and @pending.ops.size == old @pending.ops.size - ops.size

  for at, id in ops {
    invariant @graph.is_left_of(old @graph, ops[..at])
      and @pending.ops.size == old @pending.ops.size - at

    op = @pending.remove(id)
    @graph.remove(id)
    @cache.drop(id, @pending.blocks_of(op))
    if op.facts.omits_tail() { @tail_versions.forget(@pending.node_of(op), id) }
  }

  @latest.rewind(node, create)
  @pending.tidy()
  @graph.tidy()
  prove every id: OpId {
    if ops.has(id) {
      not @graph.needs.has(id)
    } else {
      @graph.needs.has(id) == (old @graph).needs.has(id)
        and @graph.previous_write(id) == (old @graph).previous_write(id)
        and @pending.is_write(id) == (old @pending).is_write(id)
    }
  }
}

// Whoever took a borrowed block from the dropped writes now needs its lender.
fn Live.pass_on_needs(edit self, borrowed: [Borrowed]) {
  claim identical(@pending, old @pending) and @graph.next_id == old @graph.next_id

  for run in borrowed.chunks_by(it => (it.lender, it.next)) {
    borrower = run[0].next else continue
    @graph.add_need(borrower, Need { on: run[0].lender, reason: :reused_blocks })
    @space.note_need(borrower, run[0].lender)
  }
}

// Moves other files out of these blocks, given the operation that first took each. None has been
// written yet, since what freed it was never saved.
fn Live.reclaim(edit self, taken: [(OpId, Block)]) {
  claim @pending.has_same_ops(old @pending) and identical(@graph, old @graph)

  (first, _) = taken.first() else return
  var moves = Moves(), unused = List<Block>()
  @space.take_unused(taken.size, edit unused)
  for i, (_, block) in taken { moves[block] = unused[i] }

  @pending.move_blocks(first, moves, (id, node, write) => {
    @cache.move_blocks(id, write.blocks, moves)
    @tree.move_blocks(node, write.first, write.blocks.size, moves)
  })
}

// Gives up the pages that have to be written to save these operations.
pub fn Live.take_pages(edit self, disk: Disk, ops: [OpId]) -> Pages {
  proved require can_go_next(@graph, ops)
  claim identical(self, Live { ..old self, cache: @cache })

  var collected = Collected {}
  for id in ops {
    op = @pending.ops.at(id)
    (blocks, freed) = (@pending.blocks_of(op), @pending.freed(op))
    @cache.collect(id, blocks, @pending.patches(op), freed, disk, edit collected)
  }

  collected.pages()
}

// Gives up an operation's lowest pages, to be written before it's saved. All that it needs has been
// saved, so the only saved bytes in their blocks are those that an append writes as they were.
pub fn Live.take_pages_ahead(edit self, disk: Disk, id: OpId, count: Size) -> Pages {
  proved require can_go_next(@graph, [id])
  claim identical(@graph, old @graph)

  op = @pending.ops.at(id)
  (blocks, patches) = (@pending.blocks_of(op)[..count], @pending.first_patches(op, count))
  pages = @cache.take_ahead(id, blocks, patches, disk)
  @early_rounds.note_written_ahead(id, @pending.node_of(op))
  @pending.drop_first_pages(id, u32(count))
  @pending.tidy()
  @space.note_written_ahead(id)
  pages
}

// Call this when a step has looked past this many holes among the operations.
pub fn Live.note_holes_passed(edit self, count: Size) {
  claim identical(@graph, old @graph)

  @pending.note_holes_passed(count)
}

pub fn Live.keep_recount(edit self, take recount: Recount) {
  claim identical(self, Live { ..old self, early_rounds: @early_rounds })

  @early_rounds.update(recount, @graph)
}

// Drops operations that have been saved.
pub fn Live.retire(edit self, ops: [OpId]) {
  proved require is_rising(ops) and @graph.is_closed(ops)
  claim @graph.is_left_of(old @graph, ops)

  for at, op in ops {
    invariant @graph.is_left_of(old @graph, ops[..at])

    @retire_one(op, ops)
  }

  @pending.tidy()
  @graph.tidy()
}

fn Live.retire_one(edit self, id: OpId, round: [OpId]) {
  proved require @graph.is_closed([id])
  claim @graph.is_left_of(old @graph, [id])

  op = @pending.remove(id)
  node = op.facts.node
  @graph.remove(id)
  @space.release(id, op.facts, @pending.freed(op))
  @latest.forget_write(id, node)
  @logged_tails.note_saved(op, @pending, @tree)
  @early_rounds.note_saved(id, op, @pending)
  if op.facts.verb.is_write() {
    if @saved_ends.has(node) {
      if @latest.last_write(node) is some(last) and position(round, last) is none {
        omitted = @tail_versions.omitted_by(id, op, @pending, @tree)
        @saved_ends.note_saved(id, node, @pending.record(op), omitted)
      } else {
        @saved_ends.forget(node)
      }
    }

    if op.facts.omits_tail() { @tail_versions.forget(@pending.node_of(op), id) }
    if op.facts.verb is :resize and @cut_short.get(node) == id { @cut_short.swap_remove(node) }
    return
  }

  if op.facts.verb is :rename | :remove {
    name = last_name(@pending.paths(op).0)
    @latest.forget_departure(id, Place { folder: op.facts.vacated_folder, name })
  }

  @latest.forget_arrival(id, @tree, node)
}

// Call this when a checkpoint has saved everything. These are the operations that were left.
pub fn Live.retire_all(edit self, ops: [OpId]) {
  proved require every id: OpId { ops.has(id) == @graph.needs.has(id) }
  claim every id: OpId { not @graph.needs.has(id) }

  @space.release_all(ops, @pending)
  @graph.clear()  // It still has the next operation's number.
  self = Live { tree: @tree, space: @space, graph: @graph, history: @history }
  for at in 0..@tree.nodes.size { @tree.drop_tail(at) }
}

// Call this after retiring a round that was saved by a compaction.
pub fn Live.note_compaction(edit self, ends_plan: Bool) {
  @logged_tails.note_compaction(ends_plan, edit @tree, @latest)
}
