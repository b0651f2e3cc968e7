// What operations change and rely on, for the claims about dependencies. None of this runs.
import ../dependencies { Act }
import ../graph { OpId }
import ../tree { Index, Kind, Place, Tree, root }

pub type Thing =
  | bytes(Index)          // A file's bytes, which creating it changes too.
  | place(Index)          // Where a node is.
  | listing(Index)        // The names in a folder.
  | vacancy(Index, Text)  // That a name in a folder is free.

pub spec fn vacancy(place: Place) -> Thing { :vacancy(place.folder, place.name) }

pub spec fn Thing.node(self) -> Index {
  match self {
    :bytes(node) | :place(node) | :listing(node) | :vacancy(node, _) => node
  }
}

// Something relies on these things, and on where the folder is, and each folder above it.
pub spec data Reliance { things: List<Thing>, folder: Index = root }

pub spec fn Reliance.of(node: Index, act: Act) -> Reliance {
  match act {
    :create(place, _) => Reliance.of_create(place)
    :write => Reliance.of_write(node)
    :move(_, to, replaced) => Reliance.of_move(node, to, replaced)
    :remove(_) => Reliance.of_removal(node)
  }
}

pub spec fn Reliance.of_create(place: Place) -> Reliance {
  Reliance { things: [vacancy(place)], folder: place.folder }
}

pub spec fn Reliance.of_write(node: Index) -> Reliance { Reliance { things: [:bytes(node)] } }
pub spec fn Reliance.of_removal(node: Index) -> Reliance { Reliance { things: all_of(node) } }

pub spec fn Reliance.of_move(node: Index, place: Place, occupant: Index?) -> Reliance {
  things: [Thing] = if occupant is some(replaced) {
    [:place(node), :bytes(node)] + all_of(replaced)
  } else {
    [:place(node), vacancy(place)]
  }

  Reliance { things, folder: place.folder }
}

pub spec fn Reliance.of_sync(tree: Tree, node: Index) -> Reliance {
  Reliance { things: all_of(node), folder: folder_of(tree, node) }
}

// What an operation does. No earlier one counts any more for the things that it voids, or for those
// of the node that it removes.
pub spec data Effect {
  op: OpId,
  changed: List<Thing>,
  voided: List<Thing> = [],
  removed: Index? = none,
}

pub spec fn Effect.ends(self, thing: Thing) -> Bool {
  @voided.has(thing) or @removed == thing.node()
}

pub spec fn Effect.of(op: OpId, node: Index, act: Act) -> Effect {
  match act {
    :create(place, kind) => Effect.of_create(op, node, place, kind)
    :write => Effect.of_write(op, node)
    :move(from, to, replaced) => Effect.of_move(op, node, from, to, replaced)
    :remove(from) => Effect.of_removal(op, node, from)
  }
}

pub spec fn Effect.of_create(op: OpId, node: Index, place: Place, kind: Kind) -> Effect {
  own: [Thing] = if kind is :file { [:place(node), :bytes(node)] } else { [:place(node)] }
  Effect { op, changed: own + [:listing(place.folder)], voided: own + [vacancy(place)] }
}

pub spec fn Effect.of_write(op: OpId, node: Index) -> Effect {
  Effect { op, changed: [:bytes(node)] }
}

pub spec fn Effect.of_removal(op: OpId, node: Index, from: Place) -> Effect {
  Effect {
    op,
    changed: [vacancy(from), :listing(from.folder)],
    voided: [vacancy(from)],
    removed: node,
  }
}

pub spec fn Effect.of_move(
  op: OpId,
  node: Index,
  from: Place,
  to: Place,
  replaced: Index?,
) -> Effect {
  Effect {
    op,
    changed: [:place(node), vacancy(from), :listing(from.folder), :listing(to.folder)],
    voided: if replaced is none { [vacancy(from), vacancy(to)] } else { [vacancy(from)] },
    removed: replaced,
  }
}

pub spec fn all_of(node: Index) -> [Thing] { [:bytes(node), :place(node), :listing(node)] }

pub spec fn folder_of(tree: Tree, node: Index) -> Index {
  if tree.nodes.get(node) is some(some(it)) { it.folder } else { root }
}

pub spec data Levels { count: Int }

// The folder that's this many levels above another, or else the root.
pub spec fn above(tree: Tree, folder: Index, count: Int) -> Index {
  claim if folder == root { result == root }

  if count <= 0 { return folder }
  below = above(tree, folder, count - 1)
  if below == root { root } else { folder_of(tree, below) }
}
