import ./records
import ./samples
import ./contents { Write }
import ./tree { Change, Kind, Node }

data Scene { tree: Tree, latest: Latest, done: List<(List<u8>, Node?)> = [] }

fn Scene.new() -> Scene { Scene { tree: Tree.new(), latest: Latest.new() } }

fn summary(needs: [Need]) -> Text { needs.map(it => "{it.on} {it.reason.name}").join(", ") }

fn Scene.run(edit self, node: NodeId, change: Change) -> ignorable Text {
  record = Record { node, change }
  needs = @latest.needs_of(@tree, record)
  vacated: Node? = if change is :move(_) | :remove { @tree.nodes[node] } else { none }
  samples.apply(edit @tree, record)
  @done.push((samples.encode([record]), vacated))
  @latest.note(@done.size, record, vacated?.place())
  summary(needs)
}

fn Scene.create(edit self, path: Str, kind: Kind) -> ignorable Text {
  @run(@tree.next_id, :create(@tree.place_of(path), kind))
}

fn Scene.write(edit self, path: Str) -> ignorable Text {
  @run(@tree.find(path), :write(Write.cut_to(0)))
}

fn Scene.remove(edit self, path: Str) -> ignorable Text { @run(@tree.find(path), :remove) }

fn Scene.move(edit self, from: Str, to: Str) -> ignorable Text {
  @run(@tree.find(from), :move(@tree.place_of(to)))
}

fn Scene.sync(self, path: Str) -> Text { summary(@latest.needs_of_sync(@tree, @tree.find(path))) }

test "a file's name and its bytes depend on different things, and a sync needs both" {
  var scene = Scene.new()
  expect scene.create("/d", :folder) == ""
  expect scene.create("/a", :file) == ""
  expect scene.write("/a") == "2 contents"
  expect scene.move("/a", "/d/a") == "2 name, 1 parent_folder"
  expect scene.write("/d/a") == "3 contents"
  expect scene.create("/a", :file) == "4 vacated_name"
  expect scene.sync("/d/a") == "5 contents, 4 name, 1 parent_folder"
  expect scene.sync("/d") == "4 folder_entry, 1 name"
}

test "a move that replaces a file needs the bytes of both" {
  var scene = Scene.new()
  for path in ["/config", "/new"] {
    scene.create(path, :file)
    scene.write(path)
  }

  expect scene.move("/new", "/config") == "3 name, 4 contents, 2 replaced, 1 replaced"
}

test "removing a folder needs what emptied it, and nothing is remembered once it's all saved" {
  var scene = Scene.new()
  scene.create("/d", :folder)
  scene.create("/d/a", :file)
  scene.move("/d/a", "/a")
  expect scene.remove("/d") == "3 folder_entry, 1 name"

  for i, (record, vacated) in scene.done {
    records.read_own(record, it => scene.latest.forget(i + 1, it, vacated?.place()))
  }

  expect scene.latest == Latest.new()
}
