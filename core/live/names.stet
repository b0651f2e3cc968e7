// Makes the operations that change names. In each, nothing can fail once the tree has accepted the
// change.
part of live

pub fn Live.create(edit self, path: Str, kind: Kind) fails Problem {
  claim if fails { identical(self, old self) }
  claim if succeeds {
    place = (old @tree).place_of(path)
    @tree.occupant(place) is some(node)
      and @has_recorded(
        old self,
        Reliance.of_create(place),
        Effect.of_create(old @graph.next_id, node, place, kind),
      )
  }

  place = @tree.place_of(path)
  room = entry_size + place.name.size
  if room > @space.free_name_room and @tree.occupant(place) is none { fail :names_full }
  needs = @latest.needs_of_create(@tree, place)
  record = Record { node: @tree.next_id, change: :create(@link(place), kind) }
  node = @tree.add(record.node, place, Body.empty(kind))
  @saved_ends.forget(node)

  var reuses = List<Need>()
  @space.take_name_room(room, @graph, edit @pending, edit reuses)
  var facts = Facts { verb: if kind is :file { :create } else { :make_folder }, node }
  facts.table_growth = room
  @add(proof_only(old self), :create(place, kind), edit facts, path, record, needs, reuses)
}

pub fn Live.rename(edit self, from: Str, to: Str) fails Problem {
  claim if fails { identical(self, old self) }
  claim if succeeds {
    (node, place) = ((old @tree).find(from), (old @tree).place_of(to))
    occupant = (old @tree).occupant(place)
    vacated = Place { folder: folder_of(old @tree, node), name: last_name(from) }
    effect = Effect.of_move(old @graph.next_id, node, vacated, place, occupant)
    if occupant == node {
      identical(self, old self)
    } else {
      @has_recorded(old self, Reliance.of_move(node, place, occupant), effect)
    }
  }

  node = @tree.find(from)
  place = @tree.place_of(to)
  occupant = @tree.occupant(place)
  if occupant == node { return }

  // The old name's room is freed. Replacing a node takes over its name, and frees its entry.
  vacated = Place { folder: @tree.node(node).folder, name: last_name(from) }
  growth = (if occupant is none { place.name.size } else { -entry_size }) - vacated.name.size
  if growth > @space.free_name_room {
    @tree.check_movable(node, place.folder)  // Room is only to blame if more would help.
    fail :names_full
  }

  needs = @latest.needs_of_move(@tree, node, place, occupant)
  var freed = List<Block>(), reuses = List<Need>()
  var facts = Facts {
    verb: :rename,
    node,
    size: from.size,
    vacated_folder: vacated.folder,
    replaced: occupant.map(other => @tree.node(other).id),
    held_name_room: max(-growth, 0),
  }

  if occupant is some(other) and @tree.ends_within_page(other) { facts.tail = :replaced }
  @tail_versions.keep_through(edit @tree, occupant, (edit it) => it.move(node, place, edit freed))

  facts.table_growth = growth - freed.size * block_number_size
  @space.take_name_room(max(growth, 0), @graph, edit @pending, edit reuses)
  record = Record { node: @tree.node(node).id, change: :move(@link(place)) }
  act = Act.move(vacated, place, occupant)
  @add(proof_only(old self), act, edit facts, from + to, record, needs, reuses, freed)
}

pub fn Live.remove(edit self, path: Str) fails Problem {
  claim if fails { identical(self, old self) }
  claim if succeeds {
    node = (old @tree).find(path)
    vacated = Place { folder: folder_of(old @tree, node), name: last_name(path) }
    @has_recorded(
      old self,
      Reliance.of_removal(node),
      Effect.of_removal(old @graph.next_id, node, vacated),
    )
  }

  node = @tree.find(path)
  vacated = Place { folder: @tree.node(node).folder, name: last_name(path) }
  record = Record { node: @tree.node(node).id, change: :remove }
  held_name_room = entry_size + vacated.name.size
  var facts = Facts { verb: :remove, node, vacated_folder: vacated.folder, held_name_room }
  if @tree.ends_within_page(node) { facts.tail = :replaced }
  var freed = List<Block>()
  @tail_versions.keep_through(edit @tree, node, (edit it) => it.remove(node, edit freed))

  facts.table_growth = -held_name_room - freed.size * block_number_size
  needs = @latest.needs_of_removal(node)
  @add(proof_only(old self), :remove(vacated), edit facts, path, record, needs, freed: freed)
}

fn Live.link(self, place: Place) -> Link {
  from place

  Link { folder: @tree.node(place.folder).id, name: place.name }
}
