// Wherever the power fails, each file that's found is exactly as one of its calls left it, and no
// older than its last finished sync. This doesn't rely on the reports or on any dependencies.
//
// The calls keep to three names, so that each file goes through a lot between its syncs.
import justsync { Crash, Volume }
import ./driver { Driver, Setup, interrupted, view_of }
import ./model { Call }

const names: List<Text> = ["/a", "/b", "/c"]

// Where a file has been and what it has held, since it was made or last synced.
data Past {
  path: Text?,  // It has none once it's been removed or replaced.
  paths: List<Text>,
  versions: List<List<u8>>,
  is_synced: Bool,
}

data Run { driver: Driver, pasts: List<Past> = [] }

test "a crash leaves each file as a call left it, no older than its last sync" (
  setup: Setup,
  seed: Int,
) {
  var run = Run { driver: Driver.new(setup, seed) }
  for _ in 0..100 {
    for _ in 0..run.driver.rng.below(5) { run.make_call(run.pick_call()) }
    path = run.pick_name()
    if run.driver.volume.kind(path) is none { continue }
    match run.driver.rng.below(12) {
      0 => run.save_or_crash(none)
      1..=3 => run.fill_log(path)
      else => run.save_or_crash(path)
    }

    // A checkpoint touches every file, so one is also tried on a copy each time.
    _ = run.check_crashes(none)
  }
}

fn Run.pick_name(edit self) -> Text { names[@driver.rng.below(names.size)] }

fn Run.pick_call(edit self) -> Call {
  path = @pick_name()
  if @driver.volume.kind(path) is none { return :create(path) }
  within_file = @pick_offset(@driver.volume.file_size(path))
  match @driver.rng.below(12) {
    0..=3 => :append(path, @driver.pick_bytes())
    4..=6 => :resize(path, within_file)
    7 => :resize(path, @driver.pick_size())
    8 => :write(path, within_file, @driver.pick_bytes())
    9 => :write(path, @driver.pick_size(), @driver.pick_bytes())
    10 => :rename(path, @pick_name())
    else => :remove(path)
  }
}

// Half are near the end, where a file's bytes move between the log and its last block.
fn Run.pick_offset(edit self, size: Size) -> Size {
  reach = if @driver.rng.chance(0.5) { min(size, 20) } else { size }
  size - @driver.rng.below(reach + 1)
}

fn Run.make_call(edit self, call: Call) {
  if not @driver.try_call(call) { return }
  match call {
    :create(path) => @pasts.push(Past { path, paths: [path], versions: [[]], is_synced: false })
    :remove(path) => @past_of(path).path = none
    :rename(from, to) => if from != to {
      if @pasts.any(past => past.path == to) { @past_of(to).path = none }
      edit past = @past_of(from)
      past.path = to
      past.paths.push(to)
    }
    :append(path, _) | :write(path, _, _) | :resize(path, _) => {
      bytes = @driver.model.bytes_at(path)
      @past_of(path).versions.push(bytes)
    }
    :make_folder(_) => panic("only files are drawn")
  }
}

fn Run.past_of(self, path: Str) -> edit Past {
  @pasts.first_where(past => past.path == path) else panic("each file has a past")
}

// Syncs one file so often that the log is compacted, with the others' changes still pending.
fn Run.fill_log(edit self, path: Str) {
  for _ in 0..=@driver.setup.log_blocks {
    @make_call(:append(path, ['x']))
    @save(path)
  }
}

fn Run.save_or_crash(edit self, path: Text?) {
  survivors = @check_crashes(path)
  if not survivors.is_empty() and @driver.rng.below(8) == 0 {
    @restart(survivors[@driver.rng.below(survivors.size)])
  } else {
    @save(path)
  }

  @check(Volume.mount(@driver.volume.after_crash()))
  expect view_of(@driver.volume) == @driver.model.live_view()
}

// Syncs the path, or with none, makes a checkpoint.
fn Run.save(edit self, path: Text?) {
  @driver.save(path)
  for name in names {
    if path is none or path == name { @note_synced(name) }
  }
}

// Cuts the power at each step of that save, on copies, and returns what was found.
fn Run.check_crashes(edit self, path: Text?) -> List<Volume> {
  crashes = [Crash.lose_all, :keep_all, :scramble(@driver.rng.below(1 << 30))]
  survivors = interrupted(@driver.volume, path, crashes)
  for found in survivors { @check(found) }
  survivors
}

fn Run.check(self, found: Volume) {
  view = view_of(found)
  for path, item in view {
    expect @pasts.any(past => past.paths.has(path) and past.versions.any(it => item == :file(it)))
  }

  for past in @pasts {
    if not past.is_synced or past.path is none { continue }
    expect past.paths.any(path => past.versions.any(it => view.get(path) == :file(it)))
  }
}

// From now on, nothing older may be found at this path.
fn Run.note_synced(edit self, path: Str) {
  @pasts.retain(past => past.path != path)
  for edit past in @pasts { past.paths.retain(it => it != path) }
  bytes = @driver.model.bytes_at(path) catch _ { return }
  @pasts.push(Past { path, paths: [path], versions: [bytes], is_synced: true })
}

fn Run.restart(edit self, found: Volume) {
  @driver.volume = found
  @driver.model = @driver.setup.new_model()
  @pasts.clear()
  for path, _ in view_of(found) {
    @driver.model.run(:create(path))
    @driver.model.run(:append(path, found.read(path)))
    @note_synced(path)
  }

  @driver.model.save(@driver.model.pending_ids())
  @driver.model.crash()
}
