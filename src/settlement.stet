// Settles a round's debts all together, so that what a repairer is paid can go toward what they
// owe.
//
// All that one repairer owes another is added up into a total, which starts out paid in full. Then,
// while someone is overdrawn, one coin comes back from the total of theirs that's most fully paid.
// That's D'Hondt's rule, run backward. Under it a poorer debtor never pays any creditor more, so a
// coin that has come back never has to go out again, even when debts run in a circle.

// The debtor and the creditor are positions in a list of purses.
pub data Debt { debtor: Size, creditor: Size, owed: Size, paid: Size = 0 }

fn Debt.has_parties_of(self, other: Debt) -> Bool {
  @debtor == other.debtor and @creditor == other.creditor
}

// ## What's fair

// What the payment on a debt adds to a purse.
pub spec fn gain(debt: Debt, seat: Int) -> Int {
  (if debt.creditor == seat { debt.paid } else { 0 })
    - (if debt.debtor == seat { debt.paid } else { 0 })
}

pub spec fn is_between(debt: Debt, debtor: Int, creditor: Int) -> Bool {
  debt.debtor == debtor and debt.creditor == creditor
}

pub spec fn has_same_terms(a: Debt, b: Debt) -> Bool {
  a.debtor == b.debtor and a.creditor == b.creditor and a.owed == b.owed
}

pub spec fn owed_by(debts: [Debt], debtor: Int) -> Int {
  debts.sum(debt => if debt.debtor == debtor { debt.owed } else { 0 })
}

pub spec fn paid_by(debts: [Debt], debtor: Int) -> Int {
  debts.sum(debt => if debt.debtor == debtor { debt.paid } else { 0 })
}

pub spec fn owed_to(debts: [Debt], debtor: Int, creditor: Int) -> Int {
  debts.sum(debt => if is_between(debt, debtor, creditor) { debt.owed } else { 0 })
}

pub spec fn paid_to(debts: [Debt], debtor: Int, creditor: Int) -> Int {
  debts.sum(debt => if is_between(debt, debtor, creditor) { debt.paid } else { 0 })
}

// However many debts they're owed, a creditor gets at least their share of all that the debtor
// pays, rounded down.
pub spec fn gives_everyone_their_share(debts: [Debt]) -> Bool {
  every debt in debts {
    Debt { debtor, creditor, .. } = debt
    debt.owed == 0
      or (paid_to(debts, debtor, creditor) + 1) * owed_by(debts, debtor)
        > paid_by(debts, debtor) * owed_to(debts, debtor, creditor)
  }
}

// A rival's last coin isn't one that this creditor should have had. With it, this creditor would be
// more fully paid than the rival is, or as fully as an earlier rival.
pub spec fn is_not_passed_over(
  paid: Int,
  owed: Int,
  rival_paid: Int,
  rival_owed: Int,
  is_rival_earlier: Bool,
) -> Bool {
  owed == 0
    or rival_paid == 0
    or rival_paid * owed < (paid + 1) * rival_owed
    or (rival_paid * owed == (paid + 1) * rival_owed and is_rival_earlier)
}

// One of the debts before `end` is for at least a coin, and between these two.
pub spec fn is_owed_before(debts: [Debt], end: Int, debtor: Int, creditor: Int) -> Bool {
  any i, debt in debts {
    i < end and debt.owed > 0 and is_between(debt, debtor, creditor)
  }
}

pub spec fn is_split_by_the_rule(debts: [Debt]) -> Bool {
  every i, a in debts {
    every b in debts {
      if a.debtor == b.debtor and a.owed > 0 and b.owed > 0 {
        is_not_passed_over(
          paid_to(debts, a.debtor, a.creditor),
          owed_to(debts, a.debtor, a.creditor),
          paid_to(debts, b.debtor, b.creditor),
          owed_to(debts, b.debtor, b.creditor),
          is_owed_before(debts, i, b.debtor, b.creditor),
        )
      }
    }
  }
}

// ## Settling

// Sets each debt's `paid`, and moves those coins between the purses.
pub fn settle(edit purses: List<Int>, edit debts: List<Debt>) {
  proved require every purse in purses { purse >= 0 }
  proved require every debt in debts { debt.debtor < purses.size and debt.creditor < purses.size }
  proved require every debt in debts { debt.paid == 0 }

  claim terminates
  claim debts.size == (old debts).size and purses.size == (old purses).size
  claim every i, debt in debts {
    has_same_terms(debt, (old debts)[i]) and debt.paid <= debt.owed
  }

  // A purse changes by just what its owner pays and is paid, and no coin is made or lost.
  claim every seat, purse in purses {
    purse == (old purses)[seat] + debts.sum(debt => gain(debt, seat))
  }

  claim purses.sum() == (old purses).sum()

  // Nobody is overdrawn, and nobody keeps a coin while a creditor of theirs goes short.
  claim every purse in purses { purse >= 0 }
  claim every debt in debts { debt.paid == debt.owed or purses[debt.debtor] == 0 }
  claim is_split_by_the_rule(debts)
  claim gives_everyone_their_share(debts)

  var totals = add_up(debts)
  pay(edit purses, edit totals)
  spread(edit debts, totals)
  proof totals_are_fair(totals, debts)
}

// ## Totals

// Each debtor and creditor have one total, and the totals are in the order of their first debts.
// Only the debts before `end` count.
spec fn are_totals_of(totals: [Debt], debts: [Debt], end: Int) -> Bool {
  0 <= end <= debts.size
    and every at, total in totals {
      total.owed > 0
        and total.owed == owed_to(debts[..end], total.debtor, total.creditor)
        and is_owed_before(debts, end, total.debtor, total.creditor)
        and every earlier in 0..at { not totals[earlier].has_parties_of(total) }
    }
    and every i in 0..end {
      debts[i].owed == 0 or any total in totals { total.has_parties_of(debts[i]) }
    }
    and every i in 0..end {
      every at, total in totals {
        if debts[i].owed > 0 and total.has_parties_of(debts[i]) {
          every earlier in 0..at {
            is_owed_before(debts, i, totals[earlier].debtor, totals[earlier].creditor)
          }
        }
      }
    }
    and every debtor: Int { owed_by(totals, debtor) == owed_by(debts[..end], debtor) }
}

fn add_up(debts: [Debt]) -> List<Debt> {
  proved require every debt in debts { debt.paid == 0 }

  claim are_totals_of(result, debts, debts.size) and every total in result { total.paid == 0 }

  var totals = List<Debt>()
  for i, debt in debts {
    invariant are_totals_of(totals, debts, i)

    if debt.owed == 0 { continue }
    if totals.find_where(total => total.has_parties_of(debt)) is some(at) {
      totals[at].owed += debt.owed
    } else {
      totals.push(debt)
    }
  }

  totals
}

// The payments on the debts add up to those on their totals.
spec fn are_paid_as(totals: [Debt], debts: [Debt]) -> Bool {
  every total in totals { paid_to(debts, total.debtor, total.creditor) == total.paid }
    and every seat: Int { paid_by(debts, seat) == paid_by(totals, seat) }
    and every seat: Int {
      debts.sum(debt => gain(debt, seat)) == totals.sum(total => gain(total, seat))
    }
}

fn spread(edit debts: List<Debt>, totals: [Debt]) {
  proved require are_totals_of(totals, debts, debts.size)
  proved require every debt in debts { debt.paid == 0 }
  proved require every total in totals { total.paid <= total.owed }

  claim are_totals_of(totals, debts, debts.size) and are_paid_as(totals, debts)
  claim debts.size == (old debts).size
  claim every i, debt in debts {
    has_same_terms(debt, (old debts)[i]) and debt.paid <= debt.owed
  }

  claim every total in totals {
    every debt in debts {
      if total.paid == total.owed and total.has_parties_of(debt) { debt.paid == debt.owed }
    }
  }

  for at, total in totals {
    invariant every debt in debts {
      debt.paid == 0 or any done in 0..at { totals[done].has_parties_of(debt) }
    }

    pay_oldest_first(edit debts, total)
  }
}

// Puts what was paid on a total down to the debts that make it up.
fn pay_oldest_first(edit debts: List<Debt>, total: Debt) {
  proved require total.paid <= total.owed,
    total.owed == owed_to(debts, total.debtor, total.creditor)
  proved require every debt in debts {
    if is_between(debt, total.debtor, total.creditor) { debt.paid == 0 }
  }

  var left = total.paid
  for i in 0..debts.size {
    invariant left == max(total.paid - owed_to((old debts)[..i], total.debtor, total.creditor), 0)
    invariant paid_to(debts, total.debtor, total.creditor) == total.paid - left
    invariant every seat: Int {
      debts.sum(debt => gain(debt, seat))
        == (old debts).sum(debt => gain(debt, seat))
          + gain(Debt { ..total, paid: total.paid - left }, seat)
    }

    invariant every seat: Int {
      paid_by(debts, seat)
        == paid_by(old debts, seat) + if seat == total.debtor { total.paid - left } else { 0 }
    }

    if not debts[i].has_parties_of(total) { continue }
    debts[i].paid = min(left, debts[i].owed)
    left -= debts[i].paid
  }
}

// ## Paying

// The rule, for debts that are each a creditor's total.
spec fn is_in_balance(totals: [Debt]) -> Bool {
  every i, a in totals {
    every j, b in totals {
      if a.debtor == b.debtor { is_not_passed_over(a.paid, a.owed, b.paid, b.owed, j < i) }
    }
  }
}

fn pay(edit purses: List<Int>, edit totals: List<Debt>) {
  proved require every purse in purses { purse >= 0 }
  proved require every total in totals {
    total.debtor < purses.size and total.creditor < purses.size
  }

  proved require every total in totals { total.paid == 0 }

  claim terminates
  claim totals.size == (old totals).size and purses.size == (old purses).size
  claim every i, total in totals {
    has_same_terms(total, (old totals)[i]) and total.paid <= total.owed
  }

  claim every seat, purse in purses {
    purse == (old purses)[seat] + totals.sum(total => gain(total, seat))
  }

  claim purses.sum() == (old purses).sum()

  claim every purse in purses { purse >= 0 }
  claim every total in totals { total.paid == total.owed or purses[total.debtor] == 0 }
  claim is_in_balance(totals)

  for i in 0..totals.size {
    invariant every done in 0..i { totals[done].paid == totals[done].owed }

    total = totals[i]
    totals[i].paid = total.owed
    purses[total.debtor] -= total.owed
    purses[total.creditor] += total.owed
  }

  loop {
    invariant every total in totals { total.paid == total.owed or purses[total.debtor] <= 0 }

    // Taking a coin from the most fully paid total leaves a fair split of one coin less.
    invariant is_in_balance(totals)
    decreases totals.sum(total => total.paid)

    debtor = purses.find_where(purse => purse < 0) else return
    i = most_fully_paid(totals, debtor) else panic("only a payment can overdraw a purse")
    totals[i].paid -= 1
    purses[debtor] += 1
    purses[totals[i].creditor] -= 1
  }
}

// Looks among the debts on which this debtor pays anything. A tie goes to the latest.
fn most_fully_paid(debts: [Debt], debtor: Int) -> Int? {
  proved require every debt in debts { debt.paid <= debt.owed }

  claim is_most_fully_paid(result, debts, debtor, debts.size)

  var best: Int? = none
  for i, debt in debts {
    if debt.debtor != debtor or debt.paid == 0 { continue }
    if best is some(at) and is_less_fully_paid(debt, debts[at]) { continue }
    best = i
  }

  best
}

spec fn is_most_fully_paid(best: Int?, debts: [Debt], debtor: Int, end: Int) -> Bool {
  at = best else return every i in 0..end { debts[i].debtor != debtor or debts[i].paid == 0 }
  0 <= at < end and debts[at].debtor == debtor and debts[at].paid > 0 and every i in 0..end {
    if debts[i].debtor == debtor and debts[i].paid > 0 {
      debts[i].paid * debts[at].owed < debts[at].paid * debts[i].owed
        or (debts[i].paid * debts[at].owed == debts[at].paid * debts[i].owed and i <= at)
    }
  }
}

fn is_less_fully_paid(a: Debt, b: Debt) -> Bool { a.paid * b.owed < b.paid * a.owed }

// A split of the totals by the rule is one of the debts too, and it cheats no creditor.
proof fn totals_are_fair(totals: [Debt], debts: [Debt]) {
  require are_totals_of(totals, debts, debts.size),
    are_paid_as(totals, debts),
    is_in_balance(totals)

  claim is_split_by_the_rule(debts)
  claim gives_everyone_their_share(debts)

  prove every at, total in totals {
    (total.paid + 1) * owed_by(totals, total.debtor) > paid_by(totals, total.debtor) * total.owed
  } by {
    share_in_first(totals, at, totals.size)
  }
}

proof fn share_in_first(totals: [Debt], at: Int, end: Int) {
  require is_in_balance(totals), 0 <= at < totals.size, totals[at].owed > 0
  require 0 <= end <= totals.size

  spec total = totals[at]
  spec own = if at < end { total.owed } else { 0 }
  claim owed_by(totals[..end], total.debtor) >= own
  claim paid_by(totals[..end], total.debtor) * total.owed + own
    <= (total.paid + 1) * owed_by(totals[..end], total.debtor)

  if end > 0 { share_in_first(totals, at, end - 1) }
}
