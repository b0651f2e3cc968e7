// A map whose keys are added in rising order, as the ids of operations are. Its items lie in that
// order, so a run of them is read straight through memory, and most are found with no search.

// About this many holes can be passed in the time that it takes to move an item.
const passes_per_move = 8

pub type IdList<T: Owned> {
  ids: List<Size> = [],
  items: List<T?> = [],  // A removed item leaves a hole, until the list is tidied.
  start: Size = 0,       // There are only holes before this.
  holes_passed: Size = 0,
  pub readonly size: Size = 0,
}
  claim @ids.size == @items.size and is_rising(@ids)
  claim @size == @items.count(item => item is not none)
  claim @start <= @items.size and every at in 0..@start { @items[at] is none }

pub spec fn is_rising(ids: [Size]) -> Bool {
  every j in 0..ids.size {
    every i in 0..j { ids[i] < ids[j] }
  }
}

pub fn IdList.new() -> IdList<T> {
  claim every id: Size { not result.has(id) }

  IdList {}
}

pub inline fn IdList.push(edit self, id: Size, take item: T) {
  require @ids.is_empty() or @ids[@ids.size - 1] < id
  claim identical(@get(id), some(old item))
  claim every other: Size { other == id or identical(@get(other), (old self).get(other)) }

  @ids.push(id)
  @items.push(item)
  @size += 1
}

pub fn IdList.get(self, id: Size) -> edit T? { @items[try position(@ids, id)] }
pub fn IdList.has(self, id: Size) -> Bool { @get(id) is not none }
pub fn IdList.at(self, id: Size) -> edit T { @get(id) else panic("the id is in the list") }

// The item with the highest id, if the list is tidy.
pub fn IdList.last(self) -> read T? { try @items.last() }

pub fn IdList.first_key(self) -> Size? {
  claim @is_lowest_from(0, result)

  @key_from(@start)
}

pub fn IdList.key_after(self, id: Size) -> Size? {
  claim @is_lowest_from(id + 1, result)

  @key_from(1 + (position(@ids, id) else panic("the id is in the list")))
}

pub spec fn IdList.is_lowest_from(self, first: Int, key: Size?) -> Bool {
  (key is not some(found) or (found >= first and @has(found))) and every id: Size {
    if id >= first and @has(id) { key is some(lowest) and lowest <= id }
  }
}

inline fn IdList.key_from(self, first: Size) -> Size? {
  for at in first..@ids.size {
    if @items[at] is not none { return @ids[at] }
  }

  none
}

pub fn IdList.keys_from(self, first: Size) -> List<Size> {
  claim is_rising(result) and every id: Size { result.has(id) == (id >= first and @has(id)) }

  start = @ids.partition_point(id => id < first)
  var keys = List<Size>()
  keys.reserve(min(@size, @ids.size - start))
  for at in start..@ids.size {
    if @items[at] is not none { keys.push(@ids[at]) }
  }

  keys
}

pub fn IdList.keys(self) -> List<Size> { @keys_from(0) }

pub fn IdList.remove(edit self, id: Size) -> ignorable T? {
  claim identical(result, (old self).get(id)) and not @has(id)
  claim every other: Size { other == id or identical(@get(other), (old self).get(other)) }

  item = try @items[try position(@ids, id)].take()
  @size -= 1
  item
}

// Call this after a batch of removals. It drops the holes at the end, and the rest once they
// outnumber the items.
pub fn IdList.tidy(edit self) {
  claim @size == old @size and every id: Size { identical(@get(id), (old self).get(id)) }

  @drop_last_holes()
  if @items.size > 2 * @size { @close_holes() }
  while @start < @items.size and @items[@start] is none { @start += 1 }
}

// How many items and holes lie between the first item and this one, or with none, the end.
pub fn IdList.distance_to(self, id: Size?) -> Int {
  (if id is some(key) { @ids.partition_point(other => other < key) } else { @ids.size }) - @start
}

// Going from key to key can pass the same holes again and again. They're closed once that has taken
// as long as closing them would.
pub fn IdList.note_holes_passed(edit self, count: Size) {
  claim @size == old @size and every id: Size { identical(@get(id), (old self).get(id)) }

  @holes_passed += count
  if @holes_passed > passes_per_move * @items.size { @close_holes() }
}

inline fn IdList.drop_last_holes(edit self) {
  claim @size == old @size and every id: Size { identical(@get(id), (old self).get(id)) }

  var end = @items.size
  while end > 0 and @items[end - 1] is none { end -= 1 }

  @start = min(@start, end)
  cut_to(edit @ids, end)
  cut_to(edit @items, end)
}

fn IdList.close_holes(edit self) {
  claim @size == old @size and every id: Size { identical(@get(id), (old self).get(id)) }

  spec before = self
  var kept = IdList<T>.new()
  for at, id in @ids {
    invariant kept.size == before.items[..at].count(item => item is not none)
    invariant every later in at..@ids.size { identical(@items[later], before.items[later]) }
    invariant every other: Size {
      identical(
        kept.get(other),
        if at < @ids.size and other >= @ids[at] { none } else { before.get(other) },
      )
    }

    if @items[at].take() is some(item) { kept.push(id, item) }
  }

  self = kept
}

// Truncates a list, and gives back its memory if it was long and little is left.
pub inline fn cut_to<T>(edit list: List<T>, size: Size) {
  is_mostly_cut = list.size > 4 * size + 4096
  list.truncate(size)
  if is_mostly_cut { list.shrink_to_fit() }
}

// Finds an id among rising ones. If none was skipped after it, its distance from the last says
// where it is.
pub inline fn position(ids: [Size], id: Size) -> Size? {
  claim if result is some(at) { at < ids.size and ids[at] == id }
  claim if is_rising(ids) {
    every at in 0..ids.size {
      if ids[at] == id { result == at }
    }
  }

  guess = ids.size - 1 - (try ids.last() - id)
  if 0 <= guess < ids.size and ids[guess] == id { guess } else { search(ids, id) }
}

fn search(ids: [Size], id: Size) -> Size? {
  at = ids.partition_point(other => other < id)
  if at < ids.size and ids[at] == id { at } else { none }
}
