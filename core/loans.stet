// Which operation reused which of the blocks that a pending one freed, so that a discard can undo
// that. A block goes by its position among those that its lender freed.
import sorted { SortedMap }
import ./graph { OpId }

pub data Loan { borrower: OpId, from: u32, to: u32 }

pub type Loans {
  ends: SortedMap<(OpId, OpId, u32), u32> = SortedMap(),  // By lender, borrower and first position.
  returned: Map<OpId, Heap<u32>> = Map(),
}

pub fn Loans.new() -> Loans { Loans {} }

// Lends the last `count` of the blocks that the lender holds, and returns their positions in order.
// Those that it has never lent lie before any that were given back. With no borrower, the loan
// isn't recorded.
pub fn Loans.lend(edit self, lender: OpId, borrower: OpId?, held: u32, count: u32) -> List<u32> {
  claim result.size == count

  var positions = List.filled_by(count, i => u32(held - count + i)), fresh = count
  while fresh > 0 and @take_returned(lender) is some(at) {
    fresh -= 1
    positions[fresh] = at
    if borrower is some(id) { @pass_on(lender, at, id) }
  }

  if fresh > 0 and borrower is some(id) {
    _ = @ends.put((lender, id, held - count), held - count + fresh)
  }

  positions
}

fn Loans.take_returned(edit self, lender: OpId) -> u32? {
  edit positions = try @returned.get(lender)
  positions.pop((a, b) => a > b)
}

// A block whose loan was canceled goes to another borrower, or back to its lender.
pub fn Loans.pass_on(edit self, lender: OpId, at: u32, borrower: OpId) {
  _ = @ends.put((lender, borrower, at), at + 1)
}

pub fn Loans.give_back(edit self, lender: OpId, at: u32) {
  @returned.get_or_insert(lender, Heap()).push(at, (a, b) => a > b)
}

pub inline fn Loans.returned_to(self, lender: OpId) -> [u32] {
  @returned.get(lender)?.unordered() else []
}

// The lender's loans to one borrower, or by default to all of them.
pub fn Loans.made_by(self, lender: OpId, to: OpId? = none) -> List<Loan> {
  if @ends.is_empty() { return [] }
  (low, high) = (to else 0, to else OpId.largest())
  found = @ends.iter().at_least((lender, low, 0)).at_most((lender, high, u32.max_value()))
  found.map(((_, borrower, from), end) => Loan { borrower, from, to: end })
}

pub fn Loans.cancel(edit self, lender: OpId, to: OpId? = none) {
  for loan in @made_by(lender, to) { _ = @ends.remove((lender, loan.borrower, loan.from)) }
}

// Call this when the lender is no longer pending.
pub inline fn Loans.forget(edit self, lender: OpId) {
  if not @ends.is_empty() { @cancel(lender) }
  if not @returned.is_empty() { @returned.swap_remove(lender) }
}
