// Matches an agreement's credits against its claims, and against what it has earned. Nothing here
// is stored, so it doesn't matter whether a credit arrives before its claim or after.
import json { Json }
import ./money { Money, Total }

pub data Balance {
  earned: Money,
  claimed: Money,
  credited: Money,
  written_off: Money,
  unclaimed: Money,  // negative if the next claim will give some back
  unpaid: Money,     // earned and not credited or written off, whether or not it has been claimed
  overpaid: Money,   // credited and not earned
}

pub Balance is Json

pub fn balance(earned: Total, claimed: Total, credited: Total, written_off: Total) -> Balance {
  claim result.earned == earned and result.claimed == claimed and result.credited == credited
  claim result.written_off == written_off
  claim claimed + result.unclaimed == earned
  claim result.unpaid == max(earned - credited - written_off, 0)
  claim result.overpaid == max(credited - earned, 0)

  Balance {
    earned,
    claimed,
    credited,
    written_off,
    unclaimed: earned - claimed,
    unpaid: max(earned - credited - written_off, 0),
    overpaid: max(credited - earned, 0),
  }
}

// A claim's amount, and the sums of the credits' lines that name it and of its write-offs.
pub data Demand { amount: Money, named: Total, write_offs: Total }

// What became of one claim. `withdrawn` is the part that negative claims have given back.
// `written_off` is less than its write-offs if some of what they covered was since paid or
// withdrawn.
pub data Settlement { withdrawn: Money, credited: Money, written_off: Money, outstanding: Money }

pub Settlement is Json

// There's a settlement for each claim. `unmatched` is the credit that no claim has asked for.
pub data Matched { settlements: List<Settlement>, unmatched: Money }

// `demands` are oldest first, and `credited` is the sum of all lines, whether or not they name a
// claim. NOTES.md lists the steps.
pub fn match_credits(demands: [Demand], credited: Total) -> Matched {
  claim result.settlements.size == demands.size
  claim every at, settled in result.settlements { splits(settled, demands[at].amount) }

  // No credit is lost or used twice, and no debt is hidden or made up.
  claim result.unmatched >= 0
  claim result.settlements.sum(settled => settled.credited) + result.unmatched == credited
  claim result.settlements.sum(settled => settled.written_off + settled.outstanding)
    == max(demands.sum(one => one.amount) - credited, 0)

  // What's withdrawn is just what negative claims gave back, if there was that much to cancel.
  claim result.settlements.sum(settled => settled.withdrawn)
    == min(-demands.sum(one => min(one.amount, 0)), demands.sum(one => max(one.amount, 0)))

  claim every newer in 0..demands.size {
    every older in 0..newer {
      waits_for(
        result.settlements[newer],
        demands[newer],
        result.settlements[older],
        demands[older],
      )
    }
  }

  // No claim is paid from the pool while another lacks what was sent for it by name.
  claim every short in 0..demands.size {
    every other in 0..demands.size {
      from_pool(result.settlements[short], demands[short]) >= 0
        or from_pool(result.settlements[other], demands[other]) <= 0
    }
  }

  // We never give up more than a manager wrote off, and never chase what one did.
  claim every at, settled in result.settlements {
    settled.written_off <= demands[at].write_offs
      and (settled.outstanding == 0 or settled.written_off == demands[at].write_offs)
  }

  // The pool only pays what's written off once nothing is outstanding, and pays all of that before
  // any credit is unmatched.
  claim every at, settled in result.settlements {
    recovered(settled, demands[at]) == 0
      or every other in result.settlements { other.outstanding == 0 }
  }

  claim every settled in result.settlements { result.unmatched == 0 or settled.written_off == 0 }

  var matched = match_by_name(demands, credited)
  matched.pay_outstanding()
  matched.pay_written_off()
  matched
}

// This takes the first four steps, and leaves the pool in `unmatched`. To take back the newest
// payments is to make only the oldest that `credited` covers, so here the pool is never negative.
fn match_by_name(demands: [Demand], credited: Total) -> Matched {
  claim result.settlements.size == demands.size and result.unmatched >= 0
  claim result.settlements.sum(settled => settled.credited) + result.unmatched == credited
  claim result.settlements.sum(settled => settled.withdrawn)
    == min(-demands.sum(one => min(one.amount, 0)), demands.sum(one => max(one.amount, 0)))
  claim result.settlements.sum(settled => settled.written_off + settled.outstanding)
    == max(demands.sum(one => one.amount), 0) - credited + result.unmatched
  claim every at, settled in result.settlements {
    awaits_pool(settled, demands[at], result.unmatched)
  }

  claim every newer in 0..demands.size {
    every older in 0..newer {
      waits_for(
        result.settlements[newer],
        demands[newer],
        result.settlements[older],
        demands[older],
      )
    }
  }

  var given_back = -demands.sum(one => min(one.amount, 0))
  var unmatched: Money = credited
  var settlements = List<Settlement>()
  for at, demand in demands {
    invariant settlements.size == at and given_back >= 0 and unmatched >= 0
    invariant settlements.sum(settled => settled.credited) + unmatched == credited
    invariant settlements.sum(settled => settled.withdrawn) + given_back
      == -demands.sum(one => min(one.amount, 0))
    invariant settlements.sum(settled => settled.withdrawn)
      == min(-demands.sum(one => min(one.amount, 0)), demands[..at].sum(one => max(one.amount, 0)))
    invariant settlements.sum(settled => settled.written_off + settled.outstanding)
        + settlements.sum(settled => settled.withdrawn)
        + credited
        - unmatched
      == demands[..at].sum(one => max(one.amount, 0))
    invariant every done, settled in settlements {
      awaits_pool(settled, demands[done], unmatched)
        and (given_back == 0 or settled.credited + settled.written_off + settled.outstanding == 0)
    }

    asked = max(demand.amount, 0)
    withdrawn = min(asked, given_back)
    paid = min(min(asked - withdrawn, demand.named), unmatched)
    written_off = min(asked - withdrawn - paid, demand.write_offs)
    given_back -= withdrawn
    unmatched -= paid
    settlements.push(Settlement {
      withdrawn,
      credited: paid,
      written_off,
      outstanding: asked - withdrawn - paid - written_off,
    })
  }

  Matched { settlements, unmatched }
}

fn Matched.pay_outstanding(edit self) {
  proved require @unmatched >= 0 and every settled in @settlements { settled.outstanding >= 0 }
  claim keeps_totals(old self, self)
  claim every at, settled in @settlements {
    pays((old @settlements)[at], settled, old @unmatched)
      and settled.written_off == (old @settlements)[at].written_off
      and (@unmatched == 0 or settled.outstanding == 0)
  }

  claim every newer in 0..@settlements.size {
    every older in 0..newer {
      @settlements[newer] == (old @settlements)[newer] or @settlements[older].outstanding == 0
    }
  }

  for edit settled in @settlements {
    paid = min(settled.outstanding, @unmatched)
    settled.outstanding -= paid
    settled.credited += paid
    @unmatched -= paid
  }
}

fn Matched.pay_written_off(edit self) {
  proved require @unmatched >= 0 and every settled in @settlements { settled.written_off >= 0 }
  claim keeps_totals(old self, self)
  claim every at, settled in @settlements {
    pays((old @settlements)[at], settled, old @unmatched)
      and settled.outstanding == (old @settlements)[at].outstanding
      and (@unmatched == 0 or settled.written_off == 0)
  }

  claim every newer in 0..@settlements.size {
    every older in 0..newer {
      @settlements[newer] == (old @settlements)[newer] or @settlements[older].written_off == 0
    }
  }

  for edit settled in @settlements {
    paid = min(settled.written_off, @unmatched)
    settled.written_off -= paid
    settled.credited += paid
    @unmatched -= paid
  }
}

// A claim after the first four steps. It only lacks a named payment if the pool is empty.
spec fn awaits_pool(settled: Settlement, demand: Demand, pool: Money) -> Bool {
  splits(settled, demand.amount)
    and (from_pool(settled, demand) == 0 or (from_pool(settled, demand) < 0 and pool == 0))
    and settled.written_off == min(demand.write_offs, settled.written_off + settled.outstanding)
}

// What leaves the pool is credited to claims, and comes off what they lacked.
spec fn keeps_totals(before: Matched, after: Matched) -> Bool {
  after.settlements.size == before.settlements.size
    and 0 <= after.unmatched <= before.unmatched
    and after.settlements.sum(one => one.withdrawn) == before.settlements.sum(one => one.withdrawn)
    and after.settlements.sum(one => one.credited) + after.unmatched
      == before.settlements.sum(one => one.credited) + before.unmatched
    and after.settlements.sum(one => one.written_off + one.outstanding) - after.unmatched
      == before.settlements.sum(one => one.written_off + one.outstanding) - before.unmatched
}

// The same for one claim, which an empty pool leaves alone.
spec fn pays(before: Settlement, after: Settlement, pool: Money) -> Bool {
  after.withdrawn == before.withdrawn
    and 0 <= after.credited - before.credited <= pool
    and min(before.written_off, 0) <= after.written_off
    and min(before.outstanding, 0) <= after.outstanding
    and after.credited + after.written_off + after.outstanding
      == before.credited + before.written_off + before.outstanding
}

spec fn splits(settled: Settlement, amount: Money) -> Bool {
  settled.withdrawn >= 0
    and settled.credited >= 0
    and settled.written_off >= 0
    and settled.outstanding >= 0
    and settled.withdrawn + settled.credited + settled.written_off + settled.outstanding
      == max(amount, 0)
}

// What a claim has from the pool, in cents. It's negative if the pool took some of its payment
// back.
spec fn from_pool(settled: Settlement, demand: Demand) -> Int {
  left = max(demand.amount.units, 0) - settled.withdrawn.units
  settled.credited.units - min(demand.named.units, left)
}

// How much the pool has paid of what a claim's write-offs would have covered, in cents.
spec fn recovered(settled: Settlement, demand: Demand) -> Int {
  left = settled.written_off.units + settled.outstanding.units + max(from_pool(settled, demand), 0)
  min(demand.write_offs.units, left) - settled.written_off.units
}

// Nothing of a claim is withdrawn while any of an older one stands. It keeps no payment if some of
// an older one's is taken back, and the pool pays nothing of it while an older one is outstanding.
// What's written off is paid in the same order.
spec fn waits_for(newer: Settlement, its: Demand, older: Settlement, theirs: Demand) -> Bool {
  (newer.withdrawn == 0 or older.credited + older.written_off + older.outstanding == 0)
    and (newer.credited == 0 or from_pool(older, theirs) >= 0)
    and (from_pool(newer, its) <= 0 or older.outstanding == 0)
    and (recovered(newer, its) == 0 or older.written_off == 0)
}
