// Helpers for the tests that use the package as its callers do.
import justsync { Report, Volume, block_size }

pub fn pages(count: Size, letter: Str = "p") -> Text { letter.repeat(count * block_size) }

// Each page has its own number in it.
pub fn numbered_pages(count: Size) -> Text {
  List.filled_by(count, i => "{i}".pad_end(block_size)).join("")
}

// Makes a file with these bytes, which takes two operations.
pub fn add(edit volume: Volume, path: Str, bytes: [u8]) {
  volume.create(path)
  volume.append(path, bytes)
}

// What a mount would find if the machine crashed now.
pub fn restarted(volume: Volume) -> Volume { Volume.mount(volume.after_crash()) }

// A report's counts: the operations that it saved and left, its writes, and its pages ahead.
pub data Cost { saved: Size, writes: Int, left: Size, ahead: Size = 0 }

pub fn cost_of(report: Report) -> Cost {
  Cost {
    saved: report.pulled.size,
    writes: report.writes,
    left: report.left_pending,
    ahead: report.pages_ahead,
  }
}

pub fn ids_of(report: Report) -> List<Size> { report.pulled.map(pulled => pulled.id).sorted() }

// The report has to match both the preview and the disk's own count of writes.
pub fn checked_sync(edit volume: Volume, path: Str) -> Report {
  (preview, before) = (volume.explain(path), volume.traffic().writes)
  report = volume.sync(path)
  expect report == preview and report.writes == volume.traffic().writes - before
  report
}
