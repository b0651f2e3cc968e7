import justsync { Report, Volume, block_size }
import ./driver { Driver, Setup, pick_file_call, view_of }
import ./helpers { checked_sync, ids_of, restarted }

test "a sync saves exactly what the model says it depends on" (setup: Setup, seed: Int) {
  var driver = Driver.new(setup, seed)
  for _ in 0..12 {
    for _ in 0..driver.rng.below(20) { driver.make_call() }
    expect view_of(driver.volume) == driver.model.live_view()
    sync_exactly(edit driver)
  }
}

test "so it does after discards, among files that take each other's blocks" (seed: Int) {
  var driver = Driver.new(each(Setup.few_blocks, :cramped, :exact_names), seed)
  for _ in 0..12 {
    for _ in 0..driver.rng.below(40) {
      _ = driver.try_call(pick_file_call(edit driver.rng))
      expect view_of(driver.volume) == driver.model.live_view()
    }

    if driver.rng.chance(0.3) { driver.take_step(driver.pick_budget()) }
    sync_exactly(edit driver)
  }
}

fn sync_exactly(edit driver: Driver) {
  path = driver.pick_path()
  report = sync_and_count(edit driver.volume, path)
  reuses = reuses_in(report)
  if driver.setup is :roomy | :short_log { expect reuses == [] }
  expect reuses.all(((later, earlier)) => driver.model.reuses(later, earlier))
  if report.method is :checkpoint {
    expect ids_of(report) == driver.model.pending_ids()
    caused = report.pulled.filter(pulled => pulled.cause is not none)
    expect caused.map(pulled => pulled.id).sorted() == driver.model.needed_by_sync(path)
  } else {
    expect ids_of(report) == driver.model.needed_by_sync(path)
  }

  // The disk has to agree with the report.
  driver.model.save(ids_of(report))
  expect report.left_pending == driver.model.pending_ids().size
  expect view_of(restarted(driver.volume)) == driver.model.saved_view()
}

// The sync also mustn't lose to a checkpoint.
fn sync_and_count(edit volume: Volume, path: Str) -> Report {
  var other = copy volume
  other.checkpoint()
  report = checked_sync(edit volume, path)
  expect volume.traffic().writes <= other.traffic().writes
  report
}

fn reuses_in(report: Report) -> List<(Size, Size)> {
  report.pulled.filter_map(pulled => {
    cause = try pulled.cause
    if cause.reason is :reused_blocks | :reused_name_room {
      (try cause.needed_by, pulled.id)
    } else {
      none
    }
  })
}

test "a small append takes one write, or two if it fills a block, whatever else is pending" (
  seed: Int,
) {
  var driver = Driver.new(:roomy, seed)
  for _ in 0..20 {
    for _ in 0..driver.rng.below(20) { driver.make_call() }
    path = driver.pick_path()
    if driver.volume.kind(path) != :file { continue }
    driver.save(path)

    size = driver.volume.file_size(path)
    count = 1 + driver.rng.below(2000)
    expect driver.try_call(:append(path, driver.rng.bytes(count)))
    before = driver.volume.traffic().writes
    driver.save(path)
    fills = (size + count) / block_size - size / block_size
    expect driver.volume.traffic().writes == before + 1 + fills
  }
}

test "steps of the least budget save everything, and no smaller one is accepted" (
  setup: Setup,
  seed: Int,
) {
  var driver = Driver.new(setup, seed)
  for _ in 0..3 {
    for _ in 0..driver.rng.below(80) { driver.make_call() }
    while driver.volume.pending_count() > 0 {
      least = driver.volume.least_budget()
      expect driver.volume.write_back(least - 1) fails :budget_too_small
      var other = copy driver.volume
      other.write_back(least + driver.rng.below(5))
      _ = sync_and_count(edit other, driver.pick_path())

      report = driver.take_step(least)
      expect report.writes == least and report.pulled.size + report.pages_ahead > 0
    }

    expect view_of(restarted(driver.volume)) == driver.model.live_view()
  }
}
