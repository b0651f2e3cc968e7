import crc
import ./contents { Write }
import ./loader { Loader }
import ./records { Change }
import ./samples { nodes_of }
import ./table { decode }
import ./tree { root }

data Scene { loader: Loader, table: Table }

// Folders 1 and 2 have 150 files each, which takes several pages.
fn Scene.new() -> Scene {
  var loader = Loader.new()
  for id in 1..303 {
    name = "{id}".repeat(20)
    link = Link { folder: if id <= 2 { root } else { 1 + id % 2 }, name }
    loader.add(id, link, Body.empty(if id <= 2 { :folder } else { :file }))
  }

  Scene { table: Table.of(loader.tree), loader }
}

// Returns how many of the table's pages were made again.
fn Scene.compact(edit self, changes: [(NodeId, Change)]) -> ignorable Size {
  all = changes.map(((node, change)) => Record { node, change })
  samples.apply(edit @loader, all)
  before = replace(edit @table, Compaction.of(@table, [samples.encode(all)]).table)
  bytes = @table.bytes(0, @table.size)
  expect nodes_of(decode(bytes).tree) == nodes_of(@loader.tree)
  expect @table.crc == crc.crc32c(0, bytes)
  @table.pages.size - @table.pages.common_prefix(before.pages).size
}

fn fill(blocks: [u32]) -> Change { :write(Write { size: 4096, first: 0, blocks }) }

test "a file that changes again costs only the table's last page" {
  var scene = Scene.new()
  id = each(3, 4, 150, 301, 302)
  scene.compact([(id, fill([7]))])
  expect scene.table.pages.size > 5 and scene.compact([(id, fill([8]))]) == 1
}

test "a folder that moves into a newer one still comes before its files" {
  var scene = Scene.new()
  if each(true, false) { scene.table.marks = [] }
  scene.compact([
    (400, :create(Link { folder: root, name: "new" }, :folder)),
    (1, :move(Link { folder: 400, name: "one" })),
    (2, :move(Link { folder: 1, name: "two" })),
    (9, :remove),
  ])

  scene.compact([(400, :move(Link { folder: root, name: "newer" }))])
}
