import ./disk { Block }
import ./tree { Body }

// For each operation that's done, its node and the folder and name that it vacated.
data Scene { tree: Tree, latest: Latest, done: List<(Index, (Index, Text)?)> = [] }

fn Scene.new() -> Scene { Scene { tree: Tree.new(), latest: Latest.new() } }

fn summary(needs: [Need]) -> Text { needs.map(it => "{it.on} {it.reason.name}").join(", ") }

fn Scene.create(edit self, path: Str, kind: Kind) -> ignorable Text {
  place = @tree.place_of(path)
  needs = @latest.needs_of_create(@tree, place)
  node = @tree.add(@tree.next_id, place, Body.empty(kind))
  @done.push((node, none))
  @latest.note_create(@done.size, node, place, kind)
  summary(needs)
}

fn Scene.write(edit self, path: Str) -> ignorable Text {
  node = @tree.find(path)
  needs = @latest.needs_of_write(node)
  @done.push((node, none))
  @latest.note_write(@done.size, node)
  summary(needs)
}

fn Scene.remove(edit self, path: Str) -> ignorable Text {
  (node, from) = (@tree.find(path), @tree.place_of(path))
  needs = @latest.needs_of_removal(node)
  var freed = List<Block>()
  @tree.remove(node, edit freed)
  @done.push((node, (from.folder, from.name)))
  @latest.note_removal(@done.size, node, from)
  summary(needs)
}

fn Scene.move(edit self, path: Str, new_path: Str) -> ignorable Text {
  (node, from, to) = (@tree.find(path), @tree.place_of(path), @tree.place_of(new_path))
  occupant = @tree.occupant(to)
  needs = @latest.needs_of_move(@tree, node, to, occupant)
  var freed = List<Block>()
  @tree.move(node, to, edit freed)
  @done.push((node, (from.folder, from.name)))
  @latest.note_move(@done.size, node, from, to, occupant)
  summary(needs)
}

fn Scene.sync(self, path: Str) -> Text { summary(@latest.needs_of_sync(@tree, @tree.find(path))) }

test "a file's name and its bytes depend on different things, and a sync needs both" {
  var scene = Scene.new()
  expect scene.create("/d", :folder) == ""
  expect scene.create("/a", :file) == ""
  expect scene.write("/a") == "2 contents"
  expect scene.move("/a", "/d/a") == "2 name, 1 parent_folder"
  expect scene.write("/d/a") == "3 contents"
  expect scene.create("/a", :file) == "4 vacated_name"
  expect scene.sync("/d/a") == "5 contents, 4 name, 1 parent_folder"
  expect scene.sync("/d") == "4 folder_entry, 1 name"
}

test "a move that replaces a file needs the bytes of both" {
  var scene = Scene.new()
  for path in ["/config", "/new"] {
    scene.create(path, :file)
    scene.write(path)
  }

  expect scene.move("/new", "/config") == "3 name, 4 contents, 2 replaced, 1 replaced"
}

test "removing a folder needs what emptied it, and nothing is remembered once it's all saved" {
  var scene = Scene.new()
  scene.create("/d", :folder)
  scene.create("/d/a", :file)
  scene.move("/d/a", "/a")
  expect scene.remove("/d") == "3 folder_entry, 1 name"

  for i, (node, vacated) in scene.done {
    scene.latest.forget_write(i + 1, node)
    if vacated is some((folder, name)) {
      scene.latest.forget_departure(i + 1, Place { folder, name })
    }

    scene.latest.forget_arrival(i + 1, scene.tree, node)
  }

  for marks in scene.latest.nodes {
    expect marks.contents is none and marks.place is none
    expect marks.changes is none or marks.changes?.value == Changes {}
  }
}
