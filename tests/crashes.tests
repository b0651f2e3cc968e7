import crc
import justsync { Crash, Report, Volume }
import ./driver { Driver, Setup, interrupted, interrupted_in, pick_file_call, save, view_of }
import ./helpers { ids_of, restarted }
import ./model { Model }

test "a power cut at any step leaves whole rounds, on a volume that still works" (
  setup: Setup,
  seed: Int,
) {
  var driver = Driver.new(setup, seed)
  for _ in 0..8 {
    for _ in 0..driver.rng.below(25) { driver.make_call() }
    path: Text? = if driver.rng.below(4) == 0 { none } else { driver.pick_path() }
    var finished = copy driver.volume
    report = save(edit finished, path)
    steps = report.writes + finished.traffic().flushes - driver.volume.traffic().flushes

    outcomes = after_each_round(driver.model, report)
    var survivors = List<(Volume, Model)>()
    for step in 0..steps {
      var cut = copy driver.volume
      cut.cut_power_after(step)
      expect save(edit cut, path) fails :power_lost
      for crash in [Crash.keep_all, :scramble(driver.rng.below(1 << 30))] {
        found = Volume.mount(cut.after_crash(crash))
        view = view_of(found)
        matching = outcomes.filter(model => model.saved_view() == view)
        expect not matching.is_empty()
        expect view_of(Volume.mount(found.after_crash(crash))) == view
        survivors.push((found, matching[0]))
      }
    }

    // Sometimes the run goes on from one of those crashes.
    if steps > 0 and driver.rng.below(3) == 0 {
      (driver.volume, driver.model) = survivors.remove(driver.rng.below(survivors.size))
      driver.model.crash()
    } else {
      driver.volume = finished
      driver.model.save(ids_of(report))
    }
  }
}

test "a power cut in a step leaves whole rounds of the oldest operations" (
  setup: Setup,
  seed: Int,
) {
  var driver = Driver.new(setup, seed)
  for _ in 0..20 {
    for _ in 0..driver.rng.below(20) { driver.make_call() }
    if driver.rng.chance(0.3) { driver.save(driver.pick_path()) }

    (budget, before) = (driver.pick_budget(), copy driver.model)
    crashes = [Crash.keep_all, :scramble(seed)]
    survivors = interrupted_in(driver.volume, crashes, (edit cut) => cut.write_back(budget))
    views = after_each_round(before, driver.take_step(budget)).map(model => model.saved_view())
    expect survivors.all(found => views.has(view_of(found)))
    expect view_of(restarted(driver.volume)) == driver.model.saved_view()
  }
}

test "a power cut leaves whole rounds after discards, among files that take each other's blocks" (
  seed: Int,
) {
  var driver = Driver.new(each(Setup.few_blocks, :cramped), seed)
  for _ in 0..10 {
    for _ in 0..driver.rng.below(40) { _ = driver.try_call(pick_file_call(edit driver.rng)) }
    path = driver.pick_path()
    survivors = interrupted(driver.volume, path, [:keep_all, :scramble(seed)])
    report = driver.volume.sync(path)
    views = after_each_round(driver.model, report).map(model => model.saved_view())
    expect survivors.all(found => views.has(view_of(found)))
    driver.model.save(ids_of(report))
  }
}

fn after_each_round(model: Model, report: Report) -> List<Model> {
  var outcomes: List<Model> = [model], next = copy model
  for round in report.pulled.chunks_by(pulled => pulled.round) {
    next.save(round.map(pulled => pulled.id))
    outcomes.push(next)
  }

  outcomes
}

// This relies on neither the reports nor the model's dependencies, which could share a mistake.
test "a synced file that's left alone survives whatever else happens" (setup: Setup, seed: Int) {
  var driver = Driver.new(setup, seed), promised = Map<Text, List<u8>>()
  for _ in 0..20 {
    for _ in 0..driver.rng.below(10) {
      driver.make_call()
      now = driver.model.live_view()
      promised.retain((path, bytes) => now.get(path) == :file(bytes))
    }

    path = driver.pick_path()
    if driver.rng.below(6) == 0 { driver.volume.cut_power_after(driver.rng.below(6)) }
    var has_power = true
    driver.save(path) catch :power_lost { has_power = false }
    if has_power and driver.volume.kind(path) == :file { promised[path] = driver.volume.read(path) }

    found = Volume.mount(driver.volume.after_crash(:scramble(seed)))
    expect promised.all((synced, bytes) => found.read(synced) == bytes)
    if not has_power { return }
  }
}

// A row of 32 bytes that ends with its own checksum, as a database's often do.
fn checked_row(number: Int) -> List<u8> {
  var row = "row {number}".pad_end(28).into_bytes()
  row.put_le32(crc.crc32c(0, row))
  row
}

test "a torn sync of rows with their own checksums doesn't bring back older rows" {
  var volume = Volume.format(4096)
  volume.create("/wal")
  volume.sync("/wal")
  crashes = List.filled_by(8, seed => Crash.scramble(seed))
  for batch in 0..100 {
    before = volume.read("/wal")
    for i in 0..20 { volume.append("/wal", checked_row(batch * 20 + i)) }
    after = volume.read("/wal")
    for found in interrupted(volume, "/wal", crashes) {
      is_whole = found.read("/wal") == before or found.read("/wal") == after
      expect is_whole
    }

    volume.sync("/wal")
  }
}
