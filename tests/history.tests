// Wherever the power fails, each file that's found is exactly as one of its calls left it, and no
// older than its last finished sync. What's expected doesn't rely on the reports or on any
// dependencies.
//
// The calls keep to a few names, so that each file goes through a lot between its syncs.
import justsync { Crash, Volume }
import ./driver { Driver, Setup, interrupted, interrupted_in, save, view_of }
import ./helpers { restarted }
import ./model { Call, Item, View }

const names: List<Text> = ["a", "b", "c"]

// A file or a folder goes by the position of its past.
const root = 0

data Place { folder: Size, name: Text }

// A place that something has been in, and what it may hold if it's found there.
data Stay { place: Place, versions: List<Item> }

// Where a file or a folder has been and what it has held, since that was last synced.
data Past {
  place: Place?,  // It has none once it's been removed or replaced.
  stays: List<Stay>,
  is_synced: Bool = false,  // Whether a sync has promised that it's there.
}

const root_past = Past { place: none, stays: [] }

fn Past.last_stay(self) -> read Stay { @stays.last() else panic("it hasn't been removed") }
fn Stay.forget_versions(edit self) { @versions.remove_range(0, @versions.size - 1) }

data Run { driver: Driver, has_folders: Bool, pasts: List<Past> = [root_past] }

test "a crash leaves each file as a call left it, no older than its last sync" (
  setup: Setup,
  seed: Int,
) {
  play(Run { driver: Driver.new(setup, seed), has_folders: false })
}

test "it's where it was synced, or was put since, as folders are made, moved and removed" (
  setup: Setup,
  seed: Int,
) {
  play(Run { driver: Driver.new(setup, seed), has_folders: true })
}

fn play(take run: Run) {
  for _ in 0..100 {
    for _ in 0..run.driver.rng.below(if run.has_folders { 10 } else { 5 }) {
      run.make_call(run.pick_call())
    }

    path = if run.has_folders { run.driver.pick_path() } else { run.pick_place() }
    kind = run.driver.volume.kind(path) else continue
    match run.driver.rng.below(12) {
      0 => run.save_or_crash(none)
      1..=3 if kind is :file => run.fill_log(path)
      else => run.save_or_crash(path)
    }

    // A checkpoint touches every file, so one is also tried on a copy each time.
    _ = run.check_crashes(none)
  }
}

test "so it is wherever the power fails in a step, or after one" (
  setup: Setup,
  seed: Int,
  has_folders: Bool,
) {
  var run = Run { driver: Driver.new(setup, seed), has_folders }
  for _ in 0..60 {
    for _ in 0..run.driver.rng.below(6) { run.make_call(run.pick_call()) }
    run.step_or_crash(run.driver.pick_budget())
    path = run.driver.pick_path()
    match run.driver.rng.below(16) {
      0 => run.save_or_crash(none)
      1 if run.driver.volume.kind(path) == :file => run.fill_log(path)
      2..=4 => run.save_or_crash(path)
      else => {}
    }
  }
}

// With folders, it's in one of the top two levels of them.
fn Run.pick_place(edit self) -> Text {
  var folder = ""
  if @has_folders {
    all = @driver.model.live_view().filter((path, item) => item is :folder and path.count("/") < 3)
    folder = @driver.pick(all.keys() + [""])
  }

  name = @driver.pick(names)
  "{folder}/{if @has_folders { name.repeat(@driver.setup.name_size) } else { name }}"
}

fn Run.pick_call(edit self) -> Call {
  path = if @has_folders and @driver.rng.chance(0.5) { @driver.pick_path() } else { @pick_place() }
  match @driver.volume.kind(path) {
    none if @has_folders and @driver.rng.chance(0.4) => :make_folder(path)
    none => :create(path)
    some(:file) if not @has_folders or @driver.rng.chance(0.5) => @pick_change(path)
    else => if @driver.rng.chance(0.5) { :rename(path, @pick_place()) } else { :remove(path) }
  }
}

fn Run.pick_change(edit self, path: Str) -> Call {
  within_file = @pick_offset(@driver.volume.file_size(path))
  match @driver.rng.below(13) {
    0..=3 => :append(path, @driver.pick_bytes())
    4..=6 => :resize(path, within_file)
    7 => :resize(path, @driver.pick_size())
    8 => :write(path, within_file, @driver.pick_bytes())
    9 => :write(path, @driver.pick_size(), @driver.pick_bytes())
    10 => :rename(path, @pick_place())
    11 => :discard(path)
    else => :remove(path)
  }
}

// Half are near the end, where a file's bytes move between the log and its last block.
fn Run.pick_offset(edit self, size: Size) -> Size {
  reach = if @driver.rng.chance(0.5) { min(size, 20) } else { size }
  size - @driver.rng.below(reach + 1)
}

fn Run.make_call(edit self, call: Call) {
  if not @driver.try_call(call) { return }
  match call {
    :make_folder(path) => @note_made(path, :folder)
    :create(path) => @note_made(path, :file([]))
    :remove(path) => @pasts[@find(path)].place = none
    :rename(from, to) => if from != to {
      node = @find(from)
      var stay = Stay { ..@pasts[node].last_stay(), place: @place_of(to) }
      if @occupant(stay.place) is some(replaced) {
        @pasts[replaced].place = none
        stay.forget_versions()  // What takes a file's place is never older than the rename.
      }

      @pasts[node].place = stay.place
      @pasts[node].stays.push(stay)
    }
    :append(path, _) | :write(path, _, _) | :resize(path, _) | :discard(path) => {
      bytes = @driver.model.bytes_at(path)
      for edit stay in @pasts[@find(path)].stays { stay.versions.push(:file(bytes)) }
    }
  }
}

fn Run.note_made(edit self, path: Str, item: Item) {
  place = @place_of(path)
  @pasts.push(Past { place, stays: [Stay { place, versions: [item] }] })
}

fn Run.occupant(self, place: Place) -> Size? { @pasts.find_where(past => past.place == place) }

fn Run.find(self, path: Str) -> Size {
  if path == "" or path == "/" { return root }
  @occupant(@place_of(path)) else panic("everything has a past")
}

fn Run.place_of(self, path: Str) -> Place {
  (above, name) = path.cut_last('/')
  Place { folder: @find(above), name: name else panic("a path has a slash") }
}

// Syncs one file so often that the log is compacted, with the others' changes still pending.
fn Run.fill_log(edit self, path: Str) {
  for _ in 0..=@driver.setup.log_blocks {
    @make_call(:append(path, ['x']))
    @save(path)
  }
}

fn Run.save_or_crash(edit self, path: Text?) {
  survivors = @check_crashes(path)
  if not survivors.is_empty() and @driver.rng.below(8) == 0 {
    @restart(survivors[@driver.rng.below(survivors.size)])
  } else {
    // The disk only loses a write that wasn't flushed if a cut is on its way.
    var wary = copy @driver.volume
    wary.cut_power_after(1 << 40)
    _ = save(edit wary, path)
    @save(path)
    @check(restarted(wary))
  }

  @check(restarted(@driver.volume))
  expect view_of(@driver.volume) == @driver.model.live_view()
}

fn Run.step_or_crash(edit self, budget: Size) {
  crashes = [Crash.lose_all, :keep_all, :scramble(@driver.rng.below(1 << 30))]
  survivors = interrupted_in(@driver.volume, crashes, (edit cut) => cut.write_back(budget))
  for found in survivors { @check(found) }
  if not survivors.is_empty() and @driver.rng.below(8) == 0 {
    @restart(survivors[@driver.rng.below(survivors.size)])
  } else if @driver.take_step(budget).left_pending == 0 {
    @note_all_synced()
  }

  @check(restarted(@driver.volume))
  expect view_of(@driver.volume) == @driver.model.live_view()
}

// Syncs the path, or with none, makes a checkpoint.
fn Run.save(edit self, path: Text?) {
  @driver.save(path)
  if path is some(synced) { @note_synced(@find(synced)) } else { @note_all_synced() }
}

// Cuts the power at each step of that save, on copies, and returns what was found.
fn Run.check_crashes(edit self, path: Text?) -> List<Volume> {
  crashes = [Crash.lose_all, :keep_all, :scramble(@driver.rng.below(1 << 30))]
  survivors = interrupted(@driver.volume, path, crashes)
  for found in survivors { @check(found) }
  survivors
}

fn Run.check(self, found: Volume) {
  seen = @identify(view_of(found))
  for node, past in @pasts {
    if past.is_synced and past.place is not none { expect seen.has(node) }
  }
}

// Each thing in the view has to fit some past. Returns all those that something fits.
fn Run.identify(self, view: View) -> List<Size> {
  var fitting = Map<Text, List<Size>>.of_pairs([("", [root])])
  for path, item in view {
    (above, name) = path.cut_last('/')
    nodes = List.filled_by(@pasts.size, node => Size(node)).filter(node => {
      @pasts[node].stays.any(stay => {
        fitting[above].has(stay.place.folder)
          and stay.place.name == name
          and stay.versions.has(item)
      })
    })

    expect not nodes.is_empty()
    fitting[path] = nodes
  }

  fitting.values().flat_map(nodes => nodes)
}

// From now on, nothing older may be found: of a file's bytes, of the names in a folder, or of the
// path to either.
fn Run.note_synced(edit self, node: Size) {
  for edit stay in @pasts[node].stays { stay.forget_versions() }
  for other in 0..@pasts.size {
    if @pasts[other].place?.folder == node {
      @note_place_synced(other)
    } else {
      @pasts[other].stays.retain(stay => stay.place.folder != node)
    }
  }

  var at = node
  while @pasts[at].place?.folder is some(folder) {
    @note_place_synced(at)
    at = folder
  }
}

fn Run.note_place_synced(edit self, node: Size) {
  last = copy @pasts[node].last_stay()
  for edit past in @pasts { past.stays.retain(stay => stay.place != last.place) }
  (@pasts[node].stays, @pasts[node].is_synced) = ([last], true)
}

fn Run.note_all_synced(edit self) {
  @pasts = [root_past]
  view = @driver.model.live_view()
  for path in view.keys().sorted() { @note_made(path, view[path]) }
  for edit past in @pasts { past.is_synced = true }
}

fn Run.restart(edit self, found: Volume) {
  @driver.volume = found
  @driver.model = @driver.setup.new_model()
  for path, item in view_of(found) {
    @driver.model.run(if item is :folder { :make_folder(path) } else { :create(path) })
    if item is :file(bytes) { @driver.model.run(:append(path, bytes)) }
  }

  @driver.model.save(@driver.model.pending_ids())
  @driver.model.crash()
  @note_all_synced()
}
