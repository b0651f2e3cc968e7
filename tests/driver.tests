// Makes the same random calls on a volume and on the model.
import justsync { Crash, Problem, Report, Volume, block_size }
import random { Rng }
import ./helpers { ids_of }
import ./model { Call, Model, Room, View }

// On the small ones, syncs reuse blocks and room for names, and fill the log. On the last, four
// names fill their room to the byte.
pub table Setup | block_count: u32 | log_blocks: u32 | data_blocks: Size | name_size: Size {
  roomy         | 2000             | 200             | 1793              | 1
  short_log     | 2000             | 1               | 1992              | 1
  few_blocks    | 34               | 20              | 9                 | 1
  long_names    | 200              | 6               | 189               | 700
  cramped       | 14               | 2               | 7                 | 700
  exact_names   | 40               | 20              | 15                | 991
}

pub data Driver { volume: Volume, model: Model, rng: Rng, setup: Setup }

pub fn Driver.new(setup: Setup, seed: Int) -> Driver {
  volume = Volume.format(setup.block_count, setup.log_blocks, name_blocks: 1)
  Driver { volume, model: setup.new_model(), rng: random.new(seed), setup }
}

pub fn Setup.new_model(self) -> Model {
  Model.new(Room { blocks: @data_blocks, name_bytes: block_size })
}

pub fn Driver.make_call(edit self) { _ = @try_call(@pick_call()) }

// Returns false if the call is refused. The volume has to refuse just what the model does, for the
// same reason. Lack of space is only the reason if more would help.
pub fn Driver.try_call(edit self, call: Call) -> Bool {
  refusal = problem_of(() => run(edit @volume, call))
  expect refusal == problem_of(() => @model.run(call))
  if refusal is some(:names_full | :volume_full) {
    var roomy = @model.with_endless_room()
    expect roomy.run(call) succeeds
  }

  expect @volume.free_blocks() == @model.free().blocks
  expect @volume.pending_count() == @model.pending_ids().size
  expect @volume.pending_bytes() == @model.pending_bytes()
  refusal is none
}

fn problem_of(call: fn() fails Problem) -> Problem? {
  call() catch problem { return problem }
  none
}

// Syncs the path, or with none, makes a checkpoint.
pub fn Driver.save(edit self, path: Text?) { @model.save(ids_of(save(edit @volume, path))) }

// Takes a step, which has to keep to its budget and save the oldest operations, in order.
pub fn Driver.take_step(edit self, budget: Size) -> ignorable Report {
  before = @volume.traffic().writes
  report = @volume.write_back(budget)
  expect report.writes == @volume.traffic().writes - before and report.writes <= budget
  expect report.pulled.map(pulled => pulled.id) == @model.pending_ids()[..report.pulled.size]

  @model.save(ids_of(report))
  expect report.pages_ahead == @model.write_ahead(budget - (report.writes - report.pages_ahead))
  expect report.left_pending == @model.pending_ids().size
  expect @volume.pending_bytes() == @model.pending_bytes()
  report
}

pub fn Driver.pick_budget(edit self) -> Size {
  @volume.least_budget() + @rng.below(if @rng.chance(0.8) { 3 } else { 20 })
}

fn run(edit volume: Volume, call: Call) {
  match call {
    :make_folder(path) => volume.make_folder(path)
    :create(path) => volume.create(path)
    :append(path, bytes) => volume.append(path, bytes)
    :write(path, offset, bytes) => volume.write(path, offset, bytes)
    :resize(path, size) => volume.resize(path, size)
    :rename(from, to) => volume.rename(from, to)
    :remove(path) => volume.remove(path)
    :discard(path) => {
      (count, traffic) = (volume.pending_count(), volume.traffic())
      dropped = volume.discard(path)
      expect dropped == count - volume.pending_count() and volume.traffic() == traffic
    }
  }
}

fn Driver.pick_call(edit self) -> Call {
  match @rng.below(17) {
    0 | 1 => :make_folder(@pick_place())
    2..=4 => :create(@pick_place())
    5..=7 => :append(@pick_path(), @pick_bytes())
    8 | 9 => :write(@pick_path(), @pick_size(), @pick_bytes())
    10 | 11 => :resize(@pick_path(), @pick_size())
    12..=14 => :rename(@pick_path(), @pick_place())
    15 => :remove(@pick_path())
    else => :discard(@pick_path())
  }
}

// These keep to a few files, so that blocks go from one to another and back between discards.
pub fn pick_file_call(edit rng: Rng) -> Call {
  (path, other) = ("/{rng.below(3)}", "/{rng.below(3)}")
  size = [1, 20, block_size, block_size + 20, 2 * block_size][rng.below(5)]
  offset = rng.below(5) * block_size / 2
  match rng.below(20) {
    0..=2 => :create(path)
    3..=6 => :append(path, rng.bytes(size))
    7..=12 => :write(path, offset, rng.bytes(size))
    13 | 14 => :resize(path, offset)
    15 => :rename(path, other)
    16 => :remove(path)
    else => :discard(path)
  }
}

pub fn Driver.pick_path(edit self) -> Text { @pick(@model.live_view().keys() + ["/"]) }

// There are only three names, so that they often clash.
fn Driver.pick_place(edit self) -> Text {
  folder = @pick(@model.live_view().filter((_, item) => item is :folder).keys() + [""])
  "{folder}/{@pick(["a", "b", "cc"]).repeat(@setup.name_size)}"
}

pub fn Driver.pick(edit self, choices: [Text]) -> Text { choices[@rng.below(choices.size)] }

pub fn Driver.pick_size(edit self) -> Size {
  match @rng.below(3) {
    0 => @rng.below(20)
    1 => (1 + @rng.below(2)) * block_size - 1 + @rng.below(3)
    else => @rng.below(2 * block_size)
  }
}

pub fn Driver.pick_bytes(edit self) -> List<u8> {
  size = @pick_size()
  @rng.bytes(size)
}

// Syncs the path, or with none, makes a checkpoint.
pub fn save(edit volume: Volume, path: Text?) -> Report {
  if path is some(synced) { volume.sync(synced) } else { volume.checkpoint() }
}

// What a mount finds if the power is cut at each step of that save.
pub fn interrupted(volume: Volume, path: Text?, crashes: [Crash]) -> List<Volume> {
  interrupted_in(volume, crashes, (edit cut) => save(edit cut, path))
}

pub fn interrupted_in(
  volume: Volume,
  crashes: [Crash],
  work: fn(edit Volume) -> Report fails Problem,
) -> List<Volume> {
  var found = List<Volume>(), steps: Size = 0
  loop {
    var cut = copy volume, has_power = true
    cut.cut_power_after(steps)
    _ = work(edit cut) catch :power_lost { has_power = false }
    if has_power { return found }
    for crash in crashes { found.push(Volume.mount(cut.after_crash(crash))) }
    steps += 1
  }
}

pub fn view_of(volume: Volume) -> View {
  var view = View(), folders: List<Text> = [""]
  while folders.pop() is some(folder) {
    for name in volume.list("{folder}/") {
      path = "{folder}/{name}"
      view[path] = if volume.kind(path) == :file { :file(volume.read(path)) } else { :folder }
      if view[path] is :folder { folders.push(path) }
    }
  }

  view
}
