// The volume as its users see it, and the pending operations that set it apart from what's saved.
import ./dependencies { Latest }
import ./disk { Block, Page }
import ./graph { Graph, Need, OpId }
import ./layout { Layout }
import ./problem { Problem }
import ./space { Holder, Space }
import ./table { entry_size, names_size }
import ./tree { Kind, Place, Record, Tree }

// An operation as its caller put it, with the paths that it had at the time.
pub type Operation = make_folder(Text) | create(Text) | rename(Text, Text) | remove(Text)

pub data Pending {
  operation: Operation,
  record: Record,
  freed: List<Block>,
  vacated: Place?,
  holder: Holder,
}

pub type Live {
  pub readonly tree: Tree,
  pub readonly space: Space,
  pub readonly pending: Map<OpId, Pending> = Map(),
  pub readonly graph: Graph,
  pub readonly latest: Latest,
}

pub fn Live.new(take tree: Tree, layout: Layout) -> Live fails Problem {
  Live { space: Space.left_by(tree, layout), tree, graph: Graph.new(), latest: Latest.new() }
}

pub fn Live.create(edit self, path: Str, kind: Kind) fails Problem {
  record = Record { node: @tree.next_id, change: :create(@tree.place_of(path), kind) }
  @run(if kind is :file { :create(path) } else { :make_folder(path) }, record)
}

pub fn Live.rename(edit self, from: Str, to: Str) fails Problem {
  node = @tree.find(from)
  place = @tree.place_of(to)
  if @tree.occupant(place) == node { return }
  @run(:rename(from, to), Record { node, change: :move(place) })
}

pub fn Live.remove(edit self, path: Str) fails Problem {
  @run(:remove(path), Record { node: @tree.find(path), change: :remove })
}

// Applies a record and makes it pending. Nothing can fail once the tree has accepted it.
fn Live.run(edit self, take operation: Operation, take record: Record) fails Problem {
  var needs = @latest.needs_of(@tree, record)
  vacated: Place? = if record.change is :move(_) | :remove {
    @tree.nodes[record.node].place
  } else {
    none
  }

  if @name_room_for(record) > @space.free_name_room { fail :names_full }
  names_before = names_size(@tree.totals)
  freed = @tree.apply(record)

  growth = names_size(@tree.totals) - names_before
  @space.take_name_room(max(growth, 0), edit needs)
  op = @graph.add(needs)
  holder = Holder { pages_to_write: 0, op }
  @space.hold(holder, freed, max(-growth, 0))
  @latest.note(op, record, vacated)
  @pending[op] = Pending { operation, record, freed, vacated, holder }
}

fn Live.name_room_for(self, record: Record) -> Int fails Problem {
  match record.change {
    :create(place, _) | :move(place) if @tree.occupant(place) is not none => 0
    :create(place, _) => entry_size + place.name.size
    :move(place) => place.name.size - @tree.nodes[record.node].place.name.size
    :remove | :write(_) => 0
  }
}

// Drops an operation that has been saved.
pub fn Live.retire(edit self, op: OpId) {
  saved = @pending.swap_remove(op) else panic("only a pending operation is saved")
  @graph.remove(op)
  @latest.forget(op, saved.record, saved.vacated)
  @space.release(saved.holder)
}
