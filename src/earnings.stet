// Decides which lines earn under each of a supplier's agreements, and adds up what they earn. That
// can take many seconds, so what tries each purchase under each agreement calls `pause` as it goes.
import json { Json }
import time { Date }
import ./money { Total }
import ./terms { Agreement, Purchase, Terms, falls_under }
import ./tiers

// The `pause` for a caller that shares its core in another way, as a read does by yielding.
pub fn no_pause() {}

// An agreement, and the purchases that count toward its thresholds. Exclusions don't change what
// counts, so this is known before any line is given out.
pub data Contender { agreement: Agreement, counted: Total }

fn Contender.has_tier(self) -> Bool { tiers.reached(@agreement.terms.tiers, @counted) is not none }

fn Contender.rate(self) -> tiers.Rate {
  tiers.rate(@agreement.terms.basis, @agreement.terms.tiers, @counted)
}

// The higher priority comes first, then the higher rate, and then the one that was entered first.
fn Contender.picks_before(self, other: Contender) -> Bool {
  claim result == outranks(self, other)

  (priority, other_priority) = (@agreement.terms.priority, other.agreement.terms.priority)
  if priority != other_priority { return priority > other_priority }
  (rate, other_rate) = (@rate(), other.rate())
  if rate.exceeds(other_rate) { return true }
  if other_rate.exceeds(rate) { return false }
  @agreement.id < other.agreement.id
}

// The contenders are in the order in which they get their pick of the lines. For each, `rivals` has
// the places of those ahead that it clashes with, in order, so that they aren't looked for at every
// line.
pub type Ranking { pub readonly contenders: List<Contender>, rivals: List<List<Int>> }
  claim every at in 0..@contenders.size {
    every ahead in 0..at { not outranks(@contenders[at], @contenders[ahead]) }
  }

  claim @rivals.size == @contenders.size
  claim every at in 0..@rivals.size { lists_rivals(@rivals[at], @contenders, at) }

spec fn lists_rivals(places: [Int], ranked: [Contender], at: Int) -> Bool {
  0 <= at < ranked.size
    and (every place in places { 0 <= place < at })
    and (every one in 0..places.size {
      every later in one + 1..places.size { places[one] < places[later] }
    })
    and every ahead in 0..at {
      places.has(ahead) == are_exclusive(ranked[ahead], ranked[at])
    }
}

pub fn rank<E>(agreements: [Agreement], purchases: [Purchase], pause: fn() fails E) -> Ranking {
  claim if succeeds {
    is_permutation(result.contenders.map(contender => contender.agreement), agreements)
  }

  claim if succeeds {
    every contender in result.contenders {
      contender.counted.units == counted_under(contender.agreement.terms, purchases)
    }
  }

  var contenders = agreements.map(agreement => Contender {
    agreement,
    counted: counted_toward(agreement, purchases, pause),
  })

  proof can_be_sorted(contenders)
  contenders.sort_with((one, other) => one.picks_before(other))
  prove every at in 0..contenders.size {
    every ahead in 0..at { not contenders[at].picks_before(contenders[ahead]) }
  }

  rivals = List.filled_by(contenders.size, at => rivals_ahead(contenders, at))
  Ranking { contenders, rivals }
}

fn rivals_ahead(ranked: [Contender], at: Int) -> List<Int> {
  require 0 <= at < ranked.size
  claim lists_rivals(result, ranked, at)

  List
    .filled_by(at, ahead => ahead)
    .filter(ahead => ranked[ahead].agreement.clashes_with(ranked[at].agreement))
}

spec fn outranks(one: Contender, other: Contender) -> Bool {
  (priority, other_priority) = (one.agreement.terms.priority, other.agreement.terms.priority)
  priority > other_priority
    or (priority == other_priority and rate_of(one).exceeds(rate_of(other)))
    or (priority == other_priority
      and not rate_of(other).exceeds(rate_of(one))
      and one.agreement.id < other.agreement.id)
}

// A sort is only known to work if its comparison is a consistent order.
proof fn can_be_sorted(contenders: [Contender]) {
  claim is_strict_weak_order(contenders, (one, other) => one.picks_before(other))
}

spec fn rate_of(contender: Contender) -> tiers.Fraction {
  agreed = contender.agreement.terms
  tiers.exact_rate(agreed.basis, agreed.tiers, contender.counted)
}

pub spec fn kept(purchase: Purchase) -> Int { purchase.amount.units - purchase.returned.units }

pub spec fn counted_under(agreed: Terms, purchases: [Purchase]) -> Int {
  purchases.sum(purchase => {
    if falls_under(agreed, agreed.counts, purchase) { kept(purchase) } else { 0 }
  })
}

fn counted_toward<E>(agreement: Agreement, purchases: [Purchase], pause: fn() fails E) -> Total {
  claim if succeeds { result.units == counted_under(agreement.terms, purchases) }

  var counted: Total = 0
  for at, purchase in purchases {
    if at % 1000 == 0 { pause() }
    if agreement.terms.is_counted(purchase) { counted += purchase.net() }
  }

  counted
}

// `lost_to` has the id of the agreement that the line earns under instead.
pub type Verdict = earns | not_eligible | no_tier | lost_to(Int)
pub Verdict is Json

// Returns what becomes of one purchase under each contender.
pub fn Ranking.verdicts(self, purchase: Purchase) -> List<Verdict> {
  claim result.size == @contenders.size
  claim every at, verdict in result { (verdict == :earns) == earns(@contenders, at, purchase) }
  claim every at, verdict in result { is_right(verdict, @contenders, at, purchase) }

  // A line never earns under two agreements that exclude each other.
  claim every one in 0..result.size {
    every other in 0..result.size {
      if one != other and result[one] == :earns and result[other] == :earns {
        not @contenders[one].agreement.terms.excludes.has(@contenders[other].agreement.id)
      }
    }
  }

  var decided = List<Verdict>()
  for at in 0..@contenders.size { decided.push(@next_verdict(decided, purchase)) }

  decided
}

// Decides for the first contender that has no verdict yet.
fn Ranking.next_verdict(self, decided: [Verdict], purchase: Purchase) -> Verdict {
  proved require decided.size < @contenders.size
  proved require every done, verdict in decided { is_right(verdict, @contenders, done, purchase) }
  claim is_right(result, @contenders, decided.size, purchase)

  contender = @contenders[decided.size]
  if not contender.agreement.terms.is_eligible(purchase) { return :not_eligible }
  if not contender.has_tier() { return :no_tier }
  winner = @rivals[decided.size].first_where(ahead => decided[ahead] == :earns) else return :earns
  :lost_to(@contenders[winner].agreement.id)
}

// The reason is the first that applies, and `lost_to` names the first rival that the line earns
// under.
spec fn is_right(verdict: Verdict, ranked: [Contender], at: Int, purchase: Purchase) -> Bool {
  if not (0 <= at < ranked.size) { return false }
  match verdict {
    :earns => earns(ranked, at, purchase)
    :not_eligible => not may_earn(ranked[at], purchase)
    :no_tier => may_earn(ranked[at], purchase) and not passes_a_threshold(ranked[at])
    :lost_to(id) => may_earn(ranked[at], purchase)
      and passes_a_threshold(ranked[at])
      and any winner in 0..at {
        ranked[winner].agreement.id == id
          and takes_from(ranked, winner, at, purchase)
          and every ahead in 0..winner { not takes_from(ranked, ahead, at, purchase) }
      }
  }
}

spec fn takes_from(ranked: [Contender], ahead: Int, at: Int, purchase: Purchase) -> Bool {
  0 <= ahead < at < ranked.size
    and earns(ranked, ahead, purchase)
    and are_exclusive(ranked[ahead], ranked[at])
}

pub spec fn earns(ranked: [Contender], at: Int, purchase: Purchase) -> Bool {
  decreases max(at, 0)

  0 <= at < ranked.size
    and may_earn(ranked[at], purchase)
    and passes_a_threshold(ranked[at])
    and every ahead in 0..at {
      not (earns(ranked, ahead, purchase) and are_exclusive(ranked[ahead], ranked[at]))
    }
}

pub spec fn may_earn(contender: Contender, purchase: Purchase) -> Bool {
  falls_under(contender.agreement.terms, contender.agreement.terms.earns, purchase)
}

spec fn passes_a_threshold(contender: Contender) -> Bool {
  contender.agreement.terms.tiers.any(tier => tier.threshold <= contender.counted)
}

spec fn are_exclusive(one: Contender, other: Contender) -> Bool {
  one.agreement.terms.excludes.has(other.agreement.id)
    or other.agreement.terms.excludes.has(one.agreement.id)
}

// `earning` is the value of the lines that earn, and `earned` is the rebate on them.
pub data Standing { agreement: Agreement, counted: Total, earning: Total, earned: Total }

pub fn Ranking.standings<E>(self, purchases: [Purchase], pause: fn() fails E) -> List<Standing> {
  claim if succeeds { result.size == @contenders.size }
  claim if succeeds {
    every at, standing in result {
      standing.agreement == @contenders[at].agreement
        and standing.counted == @contenders[at].counted
        and standing.earning.units == earning_under(@contenders, at, purchases)
        and standing.earned == tiers.rebate(
          standing.agreement.terms.basis, standing.agreement.terms.tiers, standing.counted,
          standing.earning,
        )
    }
  }

  earning = @earning_totals(purchases, pause)
  List.filled_by(@contenders.size, at => {
    Contender { agreement, counted } = @contenders[at]
    earned = tiers.rebate(agreement.terms.basis, agreement.terms.tiers, counted, earning[at])
    Standing { agreement, counted, earning: earning[at], earned }
  })
}

pub spec fn earning_under(ranked: [Contender], at: Int, purchases: [Purchase]) -> Int {
  purchases.sum(purchase => if earns(ranked, at, purchase) { kept(purchase) } else { 0 })
}

fn Ranking.earning_totals<E>(self, purchases: [Purchase], pause: fn() fails E) -> List<Total> {
  claim if succeeds { result.size == @contenders.size }
  claim if succeeds {
    every at, total in result { total.units == earning_under(@contenders, at, purchases) }
  }

  var totals: List<Total> = List.filled(@contenders.size, 0)
  for purchase in purchases {
    pause()
    for at, verdict in @verdicts(purchase) {
      if verdict == :earns { totals[at] += purchase.net() }
    }
  }

  totals
}

// With `through`, this leaves out what was bought after that day.
pub fn bought_by(purchases: [Purchase], through: Date?) -> List<Purchase> {
  claim result == purchases.filter(purchase => not is_after(purchase, through))

  last = through else return copy purchases
  purchases.filter(purchase => purchase.date <= last)
}

pub spec fn is_after(purchase: Purchase, through: Date?) -> Bool {
  through is some(last) and last < purchase.date
}

// What each agreement has earned on what was bought by `through`, in order of id.
pub fn standings_through<E>(
  agreements: [Agreement],
  purchases: [Purchase],
  through: Date?,
  pause: fn() fails E,
) -> List<Standing> {
  spec in_time = bought_by(purchases, through)
  claim if succeeds {
    last rank(ranked, counted, _) returned ranking
      and last Ranking.standings(used, judged, _) returned found
      and identical(ranked, agreements)
      and counted == in_time
      and identical(used, ranking)
      and judged == in_time
      and is_permutation(result, found)
  }

  bought = bought_by(purchases, through)
  rank(agreements, bought, pause)
    .standings(bought, pause)
    .sorted_by(standing => standing.agreement.id)
}

// Only a priority can give a line to an agreement that would pay less, on any amount.
pub proof fn no_line_is_lost_to_less(ranking: Ranking, purchase: Purchase, at: Int, amount: Total) {
  require 0 <= at < ranking.contenders.size

  spec loser = ranking.contenders[at]

  claim if ranking.verdicts(purchase)[at] is :lost_to(id) {
    any winner in ranking.contenders {
      winner.agreement.id == id
        and (winner.agreement.terms.priority > loser.agreement.terms.priority
          or would_pay(winner, amount) >= would_pay(loser, amount))
    }
  }

  prove every ahead in 0..at {
    ranking.contenders[ahead].agreement.terms.priority > loser.agreement.terms.priority
      or would_pay(ranking.contenders[ahead], amount) >= would_pay(loser, amount)
  } by {
    ahead_pays_no_less(ranking.contenders[ahead], loser, amount)
  }
}

proof fn ahead_pays_no_less(ahead: Contender, behind: Contender, amount: Total) {
  require not outranks(behind, ahead)
  claim ahead.agreement.terms.priority > behind.agreement.terms.priority
    or would_pay(ahead, amount) >= would_pay(behind, amount)

  if ahead.agreement.terms.priority == behind.agreement.terms.priority {
    tiers.lower_rate_pays_no_more(
      rate_of(behind),
      rate_of(ahead),
      amount.units,
      would_pay(behind, amount).units,
      would_pay(ahead, amount).units,
    )
  }
}

spec fn would_pay(contender: Contender, amount: Total) -> Total {
  agreed = contender.agreement.terms
  tiers.rebate(agreed.basis, agreed.tiers, contender.counted, amount)
}

// A return comes off what counts under each agreement whose period and scope have its purchase, in
// full, whatever tier that leaves. It changes what counts under no other.
pub proof fn return_reduces_its_purchase(
  agreed: Terms,
  purchases: [Purchase],
  at: Int,
  reduced: Purchase,
  value: Total,
) {
  require 0 <= at < purchases.size

  spec bought = purchases[at]

  require reduced.date == bought.date
    and reduced.sku == bought.sku
    and reduced.category == bought.category
  require reduced.amount == bought.amount and reduced.returned == bought.returned + value

  claim counted_under(agreed, purchases.with_item_at(at, reduced))
    == counted_under(agreed, purchases)
      - if falls_under(agreed, agreed.counts, bought) { value.units } else { 0 }
}
