// It has five data blocks.
const small = Layout { block_count: 12, log_blocks: 2, name_blocks: 1 }

fn blank() -> Live { Live.new(Tree.new(), small) }

test "an operation is pending until it's retired, unless it was refused or did nothing" {
  var live = blank()
  live.create("/d", :folder)
  live.create("/d/a", :file)
  live.rename("/d/a", "/d/a")
  expect live.remove("/d") fails :not_empty
  expect live.pending.ops.keys().map(op => live.pending.operation(live.pending.ops.at(op)))
    == [:make_folder("/d"), :create("/d/a")]

  live.retire([1])
  expect live.pending.ops.keys() == [2] and live.graph.needs.keys() == [2]
}

test "a name that only fits in room that was freed needs the operation that freed it" {
  var live = blank()
  longest = "/" + "n".repeat(4096 - entry_size)
  live.create(longest, :file)
  expect live.create("/a", :file) fails :names_full
  expect live.rename(longest, longest + "n") fails :names_full

  live.rename(longest, "/short")
  live.create("/a", :file)
  expect live.graph.needs.at(3) == [Need { on: 2, reason: :reused_name_room }]
}

fn with_file(text: Str) -> Live {
  var live = blank()
  live.create("/a", :file)
  live.append(Disk.new(12), "/a", text)
  live
}

fn Live.blocks_of(self, path: Str) -> List<Block> { @tree.contents(@tree.find(path)).blocks }

test "writes read back before they're saved, with zeros in any gap" {
  disk = Disk.new(12)
  var live = with_file("abc")
  live.write(disk, "/a", 4094, "wxyz")
  live.write(disk, "/a", 1, "B")
  live.resize(disk, "/a", 4099)
  expect live.read(disk, "/a", 0, 4) == ['a', 'B', 'c', 0]
  expect live.read(disk, "/a", 4093, 99) == [0, 'w', 'x', 'y', 'z', 0]
  expect live.read(disk, "/a", 5000, 1) == []
}

test "an append stays in the last block, unless a pending cut left saved bytes there" {
  disk = Disk.new(12)
  var live = with_file("abc")
  live.append(disk, "/a", "d")
  expect live.blocks_of("/a") == [7]

  live.resize(disk, "/a", 2)
  live.append(disk, "/a", "e")
  live.append(disk, "/a", "f")
  expect live.blocks_of("/a") == [8] and live.read(disk, "/a", 0, 9) == "abef"
}

test "a write into reused blocks needs the operation that freed them" {
  disk = Disk.new(12)
  var live = with_file("a".repeat(5 * block_size))
  live.create("/b", :file)
  expect live.append(disk, "/b", "b") fails :volume_full
  live.remove("/a")
  expect live.write(disk, "/b", 1 << 56, "b") fails :volume_full
  live.append(disk, "/b", "b")
  expect live.graph.needs.at(5)
    == [Need { on: 3, reason: :contents }, Need { on: 4, reason: :reused_blocks }]
}
