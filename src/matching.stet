// Matches an agreement's credits against its claims, and against what it has earned. Nothing here
// is stored, so it doesn't matter whether a credit arrives before its claim or after.
import json { Json }
import ./money { Money, Total }

pub data Balance {
  earned: Money,
  claimed: Money,
  credited: Money,
  unclaimed: Money,  // negative if the next claim will give some back
  unpaid: Money,     // earned and not credited, whether or not it has been claimed
  overpaid: Money,   // credited and not earned
}

pub Balance is Json

pub fn balance(earned: Total, claimed: Total, credited: Total) -> Balance {
  claim result.earned == earned and result.claimed == claimed and result.credited == credited
  claim claimed + result.unclaimed == earned
  claim credited + result.unpaid == earned + result.overpaid
  claim min(result.unpaid, result.overpaid) == 0

  Balance {
    earned,
    claimed,
    credited,
    unclaimed: earned - claimed,
    unpaid: max(earned - credited, 0),
    overpaid: max(credited - earned, 0),
  }
}

// What became of one claim. `withdrawn` is the part that negative claims have given back.
pub data Settlement { withdrawn: Money, credited: Money, outstanding: Money }
pub Settlement is Json

// There's a settlement for each claim. `unmatched` is the credit that no claim has asked for.
pub data Matched { settlements: List<Settlement>, unmatched: Money }

// `amounts` are the claims, oldest first. What was given back cancels the oldest, and the credits
// then pay the oldest that are left.
pub fn match_credits(amounts: [Money], credited: Total) -> Matched {
  claim result.settlements.size == amounts.size
  claim every at, settled in result.settlements { splits(settled, amounts[at]) }

  // No credit is lost or used twice, and no debt is hidden or made up.
  claim result.unmatched >= 0
  claim result.settlements.sum(settled => settled.credited) + result.unmatched == credited
  claim result.settlements.sum(settled => settled.outstanding) == max(amounts.sum() - credited, 0)

  // What's withdrawn is just what negative claims gave back, if there was that much to cancel.
  claim result.settlements.sum(settled => settled.withdrawn)
    == min(-amounts.sum(amount => min(amount, 0)), amounts.sum(amount => max(amount, 0)))

  claim every newer in 0..result.settlements.size {
    every older in 0..newer {
      waits_for(result.settlements[newer], result.settlements[older])
    }
  }

  var given_back = -amounts.sum(amount => min(amount, 0))
  var unmatched: Money = credited
  var settlements = List<Settlement>()
  for at, amount in amounts {
    // Nothing is outstanding until both have been used up.
    invariant given_back >= 0 and unmatched >= 0
    invariant min(settlements.sum(settled => settled.outstanding), given_back + unmatched) == 0
    invariant settlements.sum(settled => settled.outstanding) - given_back - unmatched
      == amounts[..at].sum() + amounts[at..].sum(later => min(later, 0)) - credited
    invariant every settled in settlements {
      (given_back == 0 or settled.credited + settled.outstanding == 0)
        and (unmatched == 0 or settled.outstanding == 0)
    }

    asked = max(amount, 0)
    withdrawn = min(asked, given_back)
    paid = min(asked - withdrawn, unmatched)
    given_back -= withdrawn
    unmatched -= paid
    settlements.push(Settlement {
      withdrawn,
      credited: paid,
      outstanding: asked - withdrawn - paid,
    })
  }

  Matched { settlements, unmatched }
}

spec fn splits(settled: Settlement, amount: Money) -> Bool {
  settled.withdrawn >= 0
    and settled.credited >= 0
    and settled.outstanding >= 0
    and settled.withdrawn + settled.credited + settled.outstanding == max(amount, 0)
}

// Nothing of a claim is withdrawn while any of an older one stands, and nothing of it is paid while
// an older one is outstanding.
spec fn waits_for(newer: Settlement, older: Settlement) -> Bool {
  (newer.withdrawn == 0 or older.credited + older.outstanding == 0)
    and (newer.credited == 0 or older.outstanding == 0)
}
