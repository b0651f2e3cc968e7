// Which pending operations depend on which. It knows nothing else about them.

// Operations are numbered from 1, in the order they were made since the volume was mounted.
pub type OpId = Size

// Why an operation has to be saved. Each explanation finishes "A needs B, as B …".
pub table Reason   | explanation: Str {
  contents         | "made or changed the file"
  name             | "gave it its name"
  parent_folder    | "made or moved a folder above it"
  vacated_name     | "vacated its name"
  replaced         | "made, moved or changed what it replaces"
  folder_entry     | "changed what's in the folder"
  reused_blocks    | "freed blocks that it reuses"
  reused_name_room | "freed room for names that it reuses"
}

pub data Need { on: OpId, reason: Reason }

// What pulled an operation in: another one, or with none, the sync itself.
pub data Cause { needed_by: OpId?, reason: Reason }
pub type Causes = Map<OpId, Cause>

// An operation leaves the graph when it's saved. A need for it may stay, and then counts as met.
pub type Graph { pub readonly needs: Map<OpId, List<Need>> = Map(), pub readonly next_id: OpId = 1 }

pub fn Graph.new() -> Graph { Graph {} }

pub fn Graph.add(edit self, take needs: List<Need>) -> OpId {
  require every need in needs { need.on < @next_id }

  id = @next_id
  @needs[id] = needs
  @next_id += 1
  id
}

pub fn Graph.add_need(edit self, id: OpId, need: Need) { @needs[id].push_unique(need) }
pub fn Graph.remove(edit self, id: OpId) { @needs.swap_remove(id) }

// Returns the pending operations that are wanted, directly or through others.
pub fn Graph.closure(self, wanted: [Need]) -> Causes {
  var found = Causes(), waiting = List<OpId>()
  @pull(wanted, none, edit found, edit waiting)
  while waiting.pop() is some(next) { @pull(@needs[next], next, edit found, edit waiting) }

  found
}

fn Graph.pull(self, needs: [Need], needed_by: OpId?, edit found: Causes, edit waiting: List<OpId>) {
  for need in needs {
    if @needs.has(need.on) and not found.has(need.on) {
      found[need.on] = Cause { needed_by, reason: need.reason }
      waiting.push(need.on)
    }
  }
}
