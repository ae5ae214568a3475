// Returns what's paid on each (debtor, creditor, owed), and the purses afterward.
fn settled(take purses: List<Int>, terms: [(Size, Size, u8)]) -> (List<Int>, List<Int>) {
  var after = purses
  var debts = terms.map(((debtor, creditor, owed)) => Debt { debtor, creditor, owed })
  settle(edit after, edit debts)
  (debts.map(debt => Int(debt.paid)), after)
}

expect settled([3, 4], []) == ([], [3, 4])

test "a penniless middleman passes on what they're paid" {
  expect settled([9, 0, 0], [(1, 2, 8), (0, 1, 6)]) == ([6, 6], [3, 0, 6])
}

test "debts in a circle cancel, even if nobody has a coin" {
  expect settled([0, 0, 0], [(0, 1, 5), (1, 2, 7), (2, 0, 9)]) == ([5, 5, 5], [0, 0, 0])
}

test "a short purse is shared in proportion" {
  expect settled([6, 0, 0], [(0, 1, 4), (0, 2, 8)]) == ([2, 4], [0, 2, 4])
}

test "a leftover coin goes to the creditor who would be least fully paid with it" {
  expect settled([7, 0, 0], [(0, 1, 4), (0, 2, 8)]).0 == [2, 5]
}

test "in a tie, a leftover coin goes to the creditor with the earlier debt" {
  expect settled([5, 0, 0, 0], [(0, 3, 9), (0, 1, 9), (0, 2, 9)]).0 == [2, 2, 1]
}

test "a debt of nothing doesn't make its creditor the earlier one" {
  expect settled([1, 0, 0], [(0, 2, 0), (0, 1, 9), (0, 2, 9)]).0 == [0, 1, 0]
}

test "ten small debts count for as much as one large one, and the oldest are paid first" {
  expect settled([10, 0, 0], [(0, 1, 10)] + List.filled(10, (0, 2, 1)))
    == ([5, 1, 1, 1, 1, 1, 0, 0, 0, 0, 0], [0, 5, 5])
}

// The rule as players are told it: shares are rounded down, and then the leftovers are handed out.
fn model_split(coins: Int, owed: [Int]) -> List<Int> {
  if coins >= owed.sum() { return copy owed }
  var shares = owed.map(amount => coins * amount / owed.sum())
  while shares.sum() < coins {
    var next = owed.find_where(amount => amount > 0) else panic("something is owed")
    for i in next..owed.size {
      if (shares[i] + 1) * owed[next] < (shares[next] + 1) * owed[i] { next = i }
    }

    shares[next] += 1
  }

  shares
}

// Each debtor splits their purse and what they're being paid, over and over until nothing changes.
fn model_payments(purses: [Int], terms: [(Size, Size, u8)]) -> List<Int> {
  var paid = terms.map(term => Int(term.2))
  loop {
    before = copy paid
    for seat, purse in purses {
      var coins = purse, totals = Map<Size, Int>()
      for i, (debtor, creditor, owed) in terms {
        if creditor == seat { coins += before[i] }
        if debtor == seat and owed > 0 { totals.get_or_insert(creditor, 0) += owed }
      }

      creditors = totals.keys()
      for at, share in model_split(coins, totals.values()) {
        var left = share
        for i, (debtor, creditor, owed) in terms {
          if debtor != seat or creditor != creditors[at] { continue }
          paid[i] = min(left, Int(owed))
          left -= paid[i]
        }
      }
    }

    if paid == before { return paid }
  }
}

type FewSeats = Int where 0 <= it < 4
type FewCoins = u8 where it <= 30

test "payments match a plain model" (
  coins: [FewCoins; 4],
  drawn: List<(FewSeats, FewSeats, FewCoins)>,
) {
  purses = coins.map(count => Int(count))
  terms = drawn.map(((debtor, creditor, owed)) => (Size(debtor), Size(creditor), u8(owed)))
  expect settled(purses, terms).0 == model_payments(purses, terms)
}
