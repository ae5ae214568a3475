// Settles a round's debts all together, so that what a repairer is paid can go toward what they
// owe.
//
// Every debt starts out paid in full. Then, while someone is overdrawn, one coin comes back from
// the debt of theirs that's most fully paid. That's D'Hondt's rule, run backward. Under it a poorer
// debtor never pays any creditor more, so a coin that has come back never has to go out again, even
// when debts run in a circle.

// The debtor and the creditor are positions in a list of purses.
pub data Debt { debtor: Size, creditor: Size, owed: u8, paid: u8 = 0 }

// What the payment on a debt adds to a purse.
pub spec fn gain(debt: Debt, seat: Int) -> Int {
  (if debt.creditor == seat { Int(debt.paid) } else { 0 })
    - (if debt.debtor == seat { Int(debt.paid) } else { 0 })
}

pub spec fn has_same_terms(a: Debt, b: Debt) -> Bool {
  a.debtor == b.debtor and a.creditor == b.creditor and a.owed == b.owed
}

// A rival debt's last coin isn't one that this debt should have had. With it, this debt would be
// more fully paid than the rival is, or as fully as an earlier rival.
pub spec fn is_not_passed_over(
  paid: Int,
  owed: Int,
  rival_paid: Int,
  rival_owed: Int,
  is_rival_earlier: Bool,
) -> Bool {
  owed == 0
    or rival_paid == 0
    or rival_paid * owed < (paid + 1) * rival_owed
    or (rival_paid * owed == (paid + 1) * rival_owed and is_rival_earlier)
}

pub spec fn is_split_by_the_rule(debts: [Debt]) -> Bool {
  every i, a in debts {
    every j, b in debts {
      if a.debtor == b.debtor { is_not_passed_over(a.paid, a.owed, b.paid, b.owed, j < i) }
    }
  }
}

pub spec fn owed_by(debts: [Debt], debtor: Int) -> Int {
  debts.sum(debt => if debt.debtor == debtor { Int(debt.owed) } else { 0 })
}

pub spec fn paid_by(debts: [Debt], debtor: Int) -> Int {
  debts.sum(debt => if debt.debtor == debtor { Int(debt.paid) } else { 0 })
}

pub spec fn is_between(debt: Debt, debtor: Int, creditor: Int) -> Bool {
  debt.debtor == debtor and debt.creditor == creditor
}

pub spec fn owed_to(debts: [Debt], debtor: Int, creditor: Int) -> Int {
  debts.sum(debt => if is_between(debt, debtor, creditor) { Int(debt.owed) } else { 0 })
}

pub spec fn paid_to(debts: [Debt], debtor: Int, creditor: Int) -> Int {
  debts.sum(debt => if is_between(debt, debtor, creditor) { Int(debt.paid) } else { 0 })
}

// However many debts they're owed, a creditor gets at least their share of all that the debtor
// pays, rounded down.
pub spec fn gives_everyone_their_share(debts: [Debt]) -> Bool {
  every debt in debts {
    Debt { debtor, creditor, .. } = debt
    debt.owed == 0
      or (paid_to(debts, debtor, creditor) + 1) * owed_by(debts, debtor)
        > paid_by(debts, debtor) * owed_to(debts, debtor, creditor)
  }
}

// The rule cheats no creditor: each debt gets at least its share of what its debtor pays, rounded
// down.
pub proof fn no_debt_gets_less_than_its_share(debts: [Debt], at: Int) {
  require is_split_by_the_rule(debts), 0 <= at < debts.size, debts[at].owed > 0

  spec debt = debts[at]
  claim debt.paid >= paid_by(debts, debt.debtor) * debt.owed / owed_by(debts, debt.debtor)

  share_in_first(debts, at, debts.size)
}

proof fn share_in_first(debts: [Debt], at: Int, end: Int) {
  require is_split_by_the_rule(debts), 0 <= at < debts.size, debts[at].owed > 0
  require 0 <= end <= debts.size

  spec debt = debts[at]
  spec own = if at < end { Int(debt.owed) } else { 0 }
  claim owed_by(debts[..end], debt.debtor) >= own
  claim paid_by(debts[..end], debt.debtor) * debt.owed + own
    <= (debt.paid + 1) * owed_by(debts[..end], debt.debtor)

  if end > 0 { share_in_first(debts, at, end - 1) }
}

// Sets each debt's `paid`, and moves those coins between the purses.
pub fn settle(edit purses: List<Int>, edit debts: List<Debt>) {
  require every purse in purses { purse >= 0 }
  require every debt in debts { debt.debtor < purses.size and debt.creditor < purses.size }
  require every debt in debts { debt.paid == 0 }

  claim terminates
  claim debts.size == (old debts).size and purses.size == (old purses).size
  claim every i, debt in debts {
    has_same_terms(debt, (old debts)[i]) and debt.paid <= debt.owed
  }

  // A purse changes by just what its owner pays and is paid, and no coin is made or lost.
  claim every seat, purse in purses {
    purse == (old purses)[seat] + debts.sum(debt => gain(debt, seat))
  }

  claim purses.sum() == (old purses).sum()

  // Nobody is overdrawn, and nobody keeps a coin while a creditor of theirs goes short.
  claim every purse in purses { purse >= 0 }
  claim every debt in debts { debt.paid == debt.owed or purses[debt.debtor] == 0 }
  claim is_split_by_the_rule(debts)

  for i in 0..debts.size {
    invariant every done in 0..i { debts[done].paid == debts[done].owed }

    debt = debts[i]
    debts[i].paid = debt.owed
    purses[debt.debtor] -= debt.owed
    purses[debt.creditor] += debt.owed
  }

  loop {
    invariant every debt in debts { debt.paid == debt.owed or purses[debt.debtor] <= 0 }

    // Taking a coin from the most fully paid debt leaves a fair split of one coin less.
    invariant is_split_by_the_rule(debts)
    decreases debts.sum(debt => Int(debt.paid))

    debtor = purses.find_where(purse => purse < 0) else return
    i = most_fully_paid(debts, debtor) else panic("only a payment can overdraw a purse")
    debts[i].paid -= 1
    purses[debtor] += 1
    purses[debts[i].creditor] -= 1
  }
}

// Looks among the debts on which this debtor pays anything. A tie goes to the latest.
fn most_fully_paid(debts: [Debt], debtor: Int) -> Int? {
  proved require every debt in debts { debt.paid <= debt.owed }

  claim is_most_fully_paid(result, debts, debtor, debts.size)

  var best: Int? = none
  for i, debt in debts {
    if debt.debtor != debtor or debt.paid == 0 { continue }
    if best is some(at) and is_less_fully_paid(debt, debts[at]) { continue }
    best = i
  }

  best
}

spec fn is_most_fully_paid(best: Int?, debts: [Debt], debtor: Int, end: Int) -> Bool {
  at = best else return every i in 0..end { debts[i].debtor != debtor or debts[i].paid == 0 }
  0 <= at < end and debts[at].debtor == debtor and debts[at].paid > 0 and every i in 0..end {
    if debts[i].debtor == debtor and debts[i].paid > 0 {
      debts[i].paid * debts[at].owed < debts[at].paid * debts[i].owed
        or (debts[i].paid * debts[at].owed == debts[at].paid * debts[i].owed and i <= at)
    }
  }
}

fn is_less_fully_paid(a: Debt, b: Debt) -> Bool { Int(a.paid) * b.owed < Int(b.paid) * a.owed }
