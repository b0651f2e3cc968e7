test "blocks are lent from the last, and each lender's loans are kept apart" {
  var loans = Loans.new()
  expect loans.lend(1, 5, held: 6, count: 2) == [4, 5]
  expect loans.lend(2, 5, held: 1, count: 1) == [0]
  expect loans.lend(1, 6, held: 4, count: 3) == [1, 2, 3]
  later = Loan { borrower: 6, from: 1, to: 4 }
  expect loans.made_by(1) == [Loan { borrower: 5, from: 4, to: 6 }, later]
  expect loans.made_by(1, to: 6) == [later]

  loans.cancel(1, 5)
  expect loans.made_by(1) == [later]
  loans.forget(1)
  expect loans.made_by(1) == [] and loans.made_by(2).size == 1
}

test "blocks that were given back are lent again, around those that are still out" {
  var loans = Loans.new()
  expect loans.lend(1, 5, held: 6, count: 3) == [3, 4, 5]
  expect loans.lend(1, 6, held: 3, count: 1) == [2]
  loans.cancel(1, 5)
  loans.give_back(1, 5)
  loans.pass_on(1, 4, 7)
  loans.give_back(1, 3)
  expect loans.lend(1, 8, held: 4, count: 3) == [1, 3, 5]
  expect loans.lend(1, 9, held: 1, count: 1) == [0]
  expect loans.made_by(1).map(loan => (loan.borrower, loan.from))
    == [(6, 2), (7, 4), (8, 1), (8, 3), (8, 5), (9, 0)]
}
