// Times steps past an upload of 4 GiB that has since been removed, cut or replaced.
import justsync { Volume }

const upload_size = 4 << 30

fn main() {
  measure("kept", upload, (edit _it) => {})
  measure("removed", upload, remove)
  measure("cut to nothing", upload, (edit it) => it.resize("/upload", 0))
  measure("replaced", upload, (edit it) => it.rename("/f0", "/upload"))
  measure("in 800 pieces", () => upload_in_pieces(800), remove)
  measure("in 4,096 pieces", () => upload_in_pieces(4096), remove)
}

// The times go to standard error, so that two builds have the same output.
fn measure<E>(title: Str, prepare: fn() -> Volume fails E, cancel: fn(edit Volume) fails E) {
  var volume = prepare(), steps = 0
  for i in 0..100 {
    volume.create("/f{i}")
    volume.append("/f{i}", "x".repeat(3000))
  }

  cancel(edit volume)
  (before, start) = (volume.traffic().writes, Clock.monotonic())
  while volume.pending_count() > 0 {
    volume.write_back(max(64, volume.least_budget()))
    steps += 1
  }

  Log.line("{Clock.monotonic() - start} in all")
  writes = volume.traffic().writes - before
  Console.print("{title}: {steps.with_commas()} steps, {writes.with_commas()} writes")
}

fn upload() -> Volume { upload_in_pieces(1) }

fn upload_in_pieces(count: Size) -> Volume {
  var volume = Volume.format(4_000_000)
  volume.create("/upload")
  for i in 1..=count { volume.resize("/upload", upload_size * i / count) }
  volume
}

fn remove(edit volume: Volume) { volume.remove("/upload") }
