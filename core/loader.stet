// Builds a tree from what's on a disk, where nodes go by their ids.
import ./disk { Block }
import ./problem { Problem }
import ./records { Link, Record }
import ./tree { Body, Index, NodeId, Place, Tree, root }

pub data Loader { tree: Tree, indexes: Map<NodeId, Index> }

pub fn Loader.new() -> Loader {
  Loader { tree: Tree.new(), indexes: Map.of_pairs([(root, root)]) }
}

fn Loader.index(self, id: NodeId) -> Index fails Problem { @indexes.get(id) else fail :missing }

fn Loader.place(self, link: Link) -> Place fails Problem {
  from link

  Place { folder: @index(link.folder), name: link.name }
}

pub fn Loader.add(edit self, id: NodeId, link: Link, take body: Body) fails Problem {
  if @indexes.has(id) { fail :exists }
  @indexes[id] = @tree.add(id, @place(link), body)
}

// Returns the node that the record removes by moving another into its place.
pub fn Loader.apply(edit self, record: Record, edit freed: List<Block>) -> ignorable NodeId?
    fails Problem {
  match record.change {
    :create(link, kind) => @add(record.node, link, Body.empty(kind))
    :write(write) => @tree.write(@index(record.node), write, edit freed)
    :remove => {
      @tree.remove(@index(record.node), edit freed)
      @indexes.swap_remove(record.node)
    }
    :move(link) => {
      (at, place) = (@index(record.node), @place(link))
      replaced = @tree.occupant(place).map(other => @tree.node(other).id)
      @tree.move(at, place, edit freed)
      if replaced is some(id) and id != record.node {
        @indexes.swap_remove(id)
        return id
      }
    }
  }

  none
}
