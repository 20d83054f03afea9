// Decides which lines earn under each of a supplier's agreements, and adds up what they earn.
import json { Json }
import ./money { Total }
import ./terms { Agreement, Purchase }
import ./tiers

// An agreement, and the purchases that count toward its thresholds. Exclusions don't change what
// counts, so this is known before any line is given out.
pub data Contender { agreement: Agreement, counted: Total }

fn Contender.has_tier(self) -> Bool { tiers.reached(@agreement.terms.tiers, @counted) is not none }

// Returns the agreements in the order in which they get their pick of the lines.
pub fn rank(agreements: [Agreement], purchases: [Purchase]) -> List<Contender> {
  claim is_permutation(result.map(contender => contender.agreement), agreements)
  claim every at in 1..result.size { not outranks(result[at].agreement, result[at - 1].agreement) }
  claim every contender in result {
    agreements.has(contender.agreement)
      and contender.counted == purchases.sum(purchase => {
        if contender.agreement.terms.is_counted(purchase) { purchase.net } else { 0 }
      })
  }

  agreements
    .sorted_by(agreement => (-i128(agreement.terms.priority), agreement.id))
    .map(agreement => Contender { agreement, counted: counted_toward(agreement, purchases) })
}

spec fn outranks(one: Agreement, other: Agreement) -> Bool {
  one.terms.priority > other.terms.priority
    or (one.terms.priority == other.terms.priority and one.id < other.id)
}

fn counted_toward(agreement: Agreement, purchases: [Purchase]) -> Total {
  purchases.sum(purchase => if agreement.terms.is_counted(purchase) { purchase.net } else { 0 })
}

// `lost_to` has the id of the agreement that the line earns under instead.
pub type Verdict = earns | not_eligible | no_tier | lost_to(Int)
pub Verdict is Json

// Returns what becomes of one purchase under each of `ranked`.
pub fn verdicts(ranked: [Contender], purchase: Purchase) -> List<Verdict> {
  claim result.size == ranked.size
  claim every at in 0..ranked.size { (result[at] == :earns) == earns(ranked, at, purchase) }

  // A line never earns under two agreements that exclude each other.
  claim every one in 0..ranked.size {
    every other in 0..ranked.size {
      if one != other and result[one] == :earns and result[other] == :earns {
        not ranked[one].agreement.terms.excludes.has(ranked[other].agreement.id)
      }
    }
  }

  var decided = List<Verdict>()
  for at in 0..ranked.size {
    invariant decided.size == at
    invariant every done in 0..at { (decided[done] == :earns) == earns(ranked, done, purchase) }

    decided.push(verdict_after(ranked, decided, purchase))
  }

  decided
}

// Decides the first of `ranked` that has no verdict yet.
fn verdict_after(ranked: [Contender], decided: [Verdict], purchase: Purchase) -> Verdict {
  contender = ranked[decided.size]
  if not contender.agreement.terms.is_eligible(purchase) { return :not_eligible }
  if not contender.has_tier() { return :no_tier }
  for at, verdict in decided {
    rival = ranked[at].agreement
    if verdict == :earns and rival.clashes_with(contender.agreement) { return :lost_to(rival.id) }
  }

  :earns
}

spec fn earns(ranked: [Contender], at: Int, purchase: Purchase) -> Bool {
  decreases max(at, 0)

  0 <= at < ranked.size
    and ranked[at].agreement.terms.is_eligible(purchase)
    and ranked[at].has_tier()
    and every ahead in 0..at {
      not (earns(ranked, ahead, purchase)
        and ranked[ahead].agreement.clashes_with(ranked[at].agreement))
    }
}

// `earning` is the value of the lines that earn, and `earned` is the rebate on them.
pub data Standing { agreement: Agreement, counted: Total, earning: Total, earned: Total }

pub fn standings(ranked: [Contender], purchases: [Purchase]) -> List<Standing> {
  claim result.size == ranked.size
  claim every at, standing in result {
    standing.agreement == ranked[at].agreement
      and standing.counted == ranked[at].counted
      and standing.earning.units == earning_under(ranked, at, purchases)
      and standing.earned == tiers.rebate(
        standing.agreement.terms.basis, standing.agreement.terms.tiers, standing.counted,
        standing.earning,
      )
  }

  earning = earning_totals(ranked, purchases)
  List.filled_by(ranked.size, at => {
    Contender { agreement, counted } = ranked[at]
    earned = tiers.rebate(agreement.terms.basis, agreement.terms.tiers, counted, earning[at])
    Standing { agreement, counted, earning: earning[at], earned }
  })
}

spec fn earning_under(ranked: [Contender], at: Int, purchases: [Purchase]) -> Int {
  purchases.sum(purchase => if earns(ranked, at, purchase) { purchase.net.units } else { 0 })
}

fn earning_totals(ranked: [Contender], purchases: [Purchase]) -> List<Total> {
  claim result.size == ranked.size
  claim every at, total in result { total.units == earning_under(ranked, at, purchases) }

  var totals: List<Total> = List.filled(ranked.size, 0)
  for done, purchase in purchases {
    invariant totals.size == ranked.size
    invariant every at, total in totals {
      total.units == earning_under(ranked, at, purchases[..done])
    }

    for at, verdict in verdicts(ranked, purchase) {
      if verdict == :earns { totals[at] += purchase.net }
    }
  }

  totals
}
