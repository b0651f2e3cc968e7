// The pages that would be written to save one operation, along with all that it depends on.
//
// A file's writes are saved in order, so whatever needs one of them needs those before it. That
// lets tallies be merged file by file, and then pages that are reached in two ways count once.
import ./graph { OpId }
import ./tree { NodeId }

// A tally keeps only this many files apart, so that it stays small however many are behind it.
const max_files = 8

// One file's pages, as of the latest operation to change its bytes. The early ones go in a round
// before the last, so they're written even if the file is then cut or removed.
data Share { file: NodeId, as_of: OpId = 0, pages: Size = 0, early: Size = 0 }

pub type Tally {
  shares: List<Share> = [],

  // Pages that no later change can take back. It stands in for the shares that were dropped.
  settled: Size = 0,
  on_disk: OnDisk = OnDisk {},
}

// Since a step wrote pages ahead, the operation's own file has at least `count` pages before `end`
// that need no write. A cut keeps the lowest pages, so it mustn't count those.
data OnDisk { count: u32 = 0, end: u32 = 0 }

fn OnDisk.after(self, growth: Growth) -> OnDisk {
  if growth.is_written_ahead {
    return OnDisk { count: growth.first_page, end: growth.first_page }
  }

  end = min(@end, growth.blocks_left)
  touched_end = Int(growth.first_page) + growth.whole_pages + Int(growth.has_tail())
  lost = Int(@end - end) + max(min(touched_end, end) - growth.first_page, 0)
  if lost < @count { OnDisk { count: u32(@count - lost), end } } else { OnDisk {} }
}

// What a write or a resize does to its file. Its pages leave out those that were written ahead.
pub data Growth {
  first_page: u32 = 0,
  whole_pages: u32 = 0,
  tail_size: u16 = 0,
  reaches_last_page: Bool = false,
  is_written_ahead: Bool = false,
  blocks_left: u32 = 0,
}

pub fn Growth.has_tail(self) -> Bool { @tail_size > 0 }

pub fn Growth.write_ahead(edit self, count: u32) {
  @first_page += count
  @whole_pages -= count
  @is_written_ahead = true
}

pub fn Tally.new() -> Tally { Tally {} }
pub fn Tally.is_empty(self) -> Bool { @shares.is_empty() }

// With a file, it's what the count would be if that file were removed.
pub fn Tally.pages(self, without: NodeId? = none) -> Size {
  in_last_round = @shares.sum(it => if it.file == without { 0 } else { it.pages - it.early })
  max(@shares.sum(it => it.early), @settled) + in_last_round
}

// Merges in the tally of an operation that this one needs.
pub fn Tally.include(edit self, other: Tally, in_earlier_round: Bool) {
  @settled = max(@settled, if in_earlier_round { other.pages() } else { other.settled })
  for theirs in other.shares {
    edit share = @share_of(theirs.file)
    if theirs.as_of > share.as_of { (share.as_of, share.pages) = (theirs.as_of, theirs.pages) }
    share.early = max(share.early, if in_earlier_round { theirs.pages } else { theirs.early })
    share.pages = max(share.pages, share.early)
  }
}

// Call this too, if that operation is the last one to change the same file.
pub fn Tally.follow(edit self, previous: Tally) { @on_disk = previous.on_disk }

// Counts the operation itself, once all that it needs has been included. A tail counts only if the
// file has nothing else, so that a count of 0 means that no file gets any bytes.
pub fn Tally.change(edit self, op: OpId, file: NodeId, growth: Growth) {
  @on_disk = @on_disk.after(growth)
  most = growth.blocks_left - @on_disk.count
  edit share = @share_of(file)
  made = max(share.pages + growth.whole_pages, Int(growth.has_tail()))
  (share.as_of, share.pages) = (op, min(made, share.early + most))
}

// The file keeps its share, so that an older one that's reached some other way doesn't count.
pub fn Tally.remove(edit self, op: OpId, file: NodeId) {
  if @shares.any(it => it.file == file) { @change(op, file, Growth { blocks_left: 0 }) }
}

// Drops the smallest shares if there are too many, but not those of these two files.
pub fn Tally.trim(edit self, own: NodeId, replaced: NodeId?) {
  while @shares.size > max_files {
    at = @shares.find_min_by(it => (it.file == own or it.file == replaced, it.pages, it.as_of))
    @settled = max(@settled, @shares.remove(at else panic("it has shares")).pages)
  }
}

fn Tally.share_of(edit self, file: NodeId) -> edit Share {
  at = @shares.find_where(it => it.file == file) else @shares.size
  if at == @shares.size { @shares.push(Share { file }) }
  @shares[at]
}
