// Steps and syncs stay quick beside pending writes to files that have been removed, cut or
// replaced.
import justsync { Volume, block_size }
import tasks

type Fate = removed | cut | replaced

fn cancel(edit volume: Volume, path: Str, fate: Fate) {
  match fate {
    :removed => volume.remove(path)
    :cut => volume.resize(path, 0)
    :replaced => {
      volume.create("{path}.new")
      volume.rename("{path}.new", path)
    }
  }
}

// Their records are too long for one step, so none can reach what comes after them.
fn add_small_files(edit volume: Volume) {
  for i in 0..10 {
    volume.create("/f{i}")
    volume.append("/f{i}", "x".repeat(3000))
  }
}

fn expect_quick_steps(take volume: Volume) {
  expect tasks.isolated(limits: tasks.Limits { cpu: :total(5s) }, () => {
    var stepped = copy volume
    while stepped.pending_count() > 0 { stepped.write_back(max(4, stepped.least_budget())) }
  }) succeeds
}

test "steps past a canceled upload are quick" {
  var volume = Volume.format(400_000)
  volume.create("/upload")
  volume.resize("/upload", 100_000 * block_size)
  add_small_files(edit volume)
  cancel(edit volume, "/upload", each(Fate.all))
  expect_quick_steps(volume)
}
