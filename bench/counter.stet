// Writes a counter near the end of a file a million times, and syncs it. Pass the file's size.
import justsync { Volume }

const million = 1_000_000

fn main() {
  size = Env.args().first()?.to_int() else 4000
  var volume = Volume.format(u32(2 * million))
  volume.create("/f")
  volume.append("/f", "x".repeat(size))
  volume.sync("/f")

  start = Clock.monotonic()
  for i in 1..=million { volume.write("/f", size - 100, i.zero_pad(8)) }
  Console.print("{volume.pending_bytes().with_commas()} bytes are pending")
  volume.sync("/f")
  Log.line("{Clock.monotonic() - start} to count and sync")

  found = Volume.mount(volume.after_crash()).read("/f")
  is_right = found == "x".repeat(size - 100) + million.zero_pad(8) + "x".repeat(92)
  Console.print("a crash finds the last count, and the other bytes as they were: {is_right}")
}
