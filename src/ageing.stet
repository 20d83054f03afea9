// Sorts what's outstanding on a supplier's claims by how late it is.
import json { Json }
import time { Date }
import ./ledgers { Outcome }
import ./money { Money }
import ./quarter { Quarter }

pub data OpenClaim {
  claim_id: Int,
  agreement_id: Int,
  quarter: Quarter,
  due_on: Date,
  outstanding: Money,
  days_overdue: Int,
}

pub data Ageing {
  outstanding: Money,
  not_due: Money,
  days_1_30: Money,
  days_31_60: Money,
  days_61_90: Money,
  over_90: Money,
  claims: List<OpenClaim>,
}

pub Ageing is Json

pub fn age(outcomes: [Outcome], on: Date) -> Ageing {
  // No debt is missing from the columns, or in two of them.
  claim result.outstanding == outcomes.sum(one => max(one.settlement.value.outstanding, 0))
  claim result.outstanding
    == result.not_due + result.days_1_30 + result.days_31_60 + result.days_61_90 + result.over_90

  claim result.not_due.units == later_than(outcomes, on, -1) - later_than(outcomes, on, 0)
  claim result.days_1_30.units == later_than(outcomes, on, 0) - later_than(outcomes, on, 30)
  claim result.days_31_60.units == later_than(outcomes, on, 30) - later_than(outcomes, on, 60)
  claim result.days_61_90.units == later_than(outcomes, on, 60) - later_than(outcomes, on, 90)
  claim result.over_90.units == later_than(outcomes, on, 90)

  // The list accounts for all of it.
  claim result.claims.sum(one => one.outstanding) == result.outstanding
  claim every one in result.claims {
    one.outstanding > 0 and one.days_overdue == max(on.day_number() - one.due_on.day_number(), 0)
  }

  var aged = Ageing {
    outstanding: 0,
    not_due: 0,
    days_1_30: 0,
    days_31_60: 0,
    days_61_90: 0,
    over_90: 0,
    claims: [],
  }

  for outcome in outcomes {
    (prepared, outstanding) = (outcome.prepared.value, outcome.settlement.value.outstanding)
    if outstanding <= 0 { continue }
    days_overdue = max(time.days_between(prepared.due_on, on), 0)
    aged.outstanding += outstanding
    match days_overdue {
      0 => aged.not_due += outstanding
      1..=30 => aged.days_1_30 += outstanding
      31..=60 => aged.days_31_60 += outstanding
      61..=90 => aged.days_61_90 += outstanding
      else => aged.over_90 += outstanding
    }

    aged.claims.push(OpenClaim {
      claim_id: prepared.id,
      agreement_id: prepared.agreement_id,
      quarter: prepared.quarter,
      due_on: prepared.due_on,
      outstanding,
      days_overdue,
    })
  }

  aged.claims.sort_by(one => (one.due_on, one.claim_id))
  aged
}

// The cents that are outstanding on claims that are more than `days` overdue.
spec fn later_than(outcomes: [Outcome], on: Date, days: Int) -> Int {
  outcomes.sum(one => {
    overdue = max(on.day_number() - one.prepared.value.due_on.day_number(), 0)
    if overdue > days { max(one.settlement.value.outstanding.units, 0) } else { 0 }
  })
}
