import ./terms { Goods, Scope, Terms, bought, code, day, plain_terms }
import ./tiers { Tier }

fn annual(id: Int, excludes: List<Int> = []) -> Agreement {
  Agreement { id, terms: Terms { ..plain_terms(), excludes } }
}

// 5% on pumps, once they reach 2,000. It comes before agreement 1, and excludes it.
fn pump_promotion(id: Int) -> Agreement {
  pumps = Scope { only: Goods { categories: Set.of([code("pumps")]) } }
  Agreement {
    id,
    terms: Terms {
      ..plain_terms(),
      tiers: [Tier { threshold: 2000, percent: 5 }],
      counts: pumps,
      earns: pumps,
      priority: 1,
      excludes: [1],
    },
  }
}

fn pumps_and_valves(pumps: Total, valves: Total) -> List<Purchase> {
  [bought("2026-02-01", "p1", "pumps", pumps), bought("2026-03-01", "v1", "valves", valves)]
}

fn ranked(agreements: [Agreement], purchases: [Purchase]) -> Ranking {
  rank(agreements, purchases, no_pause)
}

// Each agreement's id, and what it has earned, in order of rank.
fn earned(agreements: [Agreement], purchases: [Purchase]) -> Text {
  ranked(agreements, purchases)
    .standings(purchases, no_pause)
    .map(standing => "{standing.agreement.id}: {standing.earned}")
    .join(", ")
}

test "agreements that don't exclude each other both pay on a line" {
  expect earned([annual(1), annual(2)], pumps_and_valves(600, 400)) == "1: 20.00, 2: 20.00"
}

test "a line goes to the higher priority, and still counts toward the other's threshold" {
  purchases = pumps_and_valves(2000, 100)
  agreements = [annual(1), pump_promotion(2)]
  expect earned(agreements, purchases) == "2: 100.00, 1: 2.00"
  expect ranked(agreements, purchases).verdicts(purchases[0]) == [:earns, :lost_to(2)]
  expect ranked(agreements, purchases).verdicts(purchases[1]) == [:not_eligible, :earns]
}

test "an agreement that has reached no tier takes no lines" {
  purchases = pumps_and_valves(1900, 100)
  agreements = [annual(1), pump_promotion(2)]
  expect earned(agreements, purchases) == "2: 0.00, 1: 40.00"
  expect ranked(agreements, purchases).verdicts(purchases[0]) == [:no_tier, :earns]
}

test "on a tie the first agreement wins, whichever of them names the other" {
  purchases = pumps_and_valves(600, 400)
  expect earned([annual(2, [1]), annual(1)], purchases) == "1: 20.00, 2: 0.00"
  expect earned([annual(2), annual(1, [2])], purchases) == "1: 20.00, 2: 0.00"
}

fn paying(id: Int, basis: tiers.Basis, threshold: Total, percent: tiers.Percent) -> Agreement {
  terms = Terms { ..plain_terms(), basis, tiers: [Tier { threshold, percent }], excludes: [1] }
  Agreement { id, terms }
}

test "a line that two rivals have is lost to the one with the higher rate" {
  purchases = pumps_and_valves(600, 400)
  ranking = ranked([annual(1), paying(2, :everything, 0, 3), paying(3, :excess, 500, 8)], purchases)
  expect ranking.contenders.map(contender => contender.agreement.id) == [3, 2, 1]
  expect ranking.verdicts(purchases[0]) == [:earns, :earns, :lost_to(3)]
}

test "rates are compared exactly, even on the largest totals" {
  purchases = pumps_and_valves(money.max_total, 0)
  agreements = [paying(2, :excess, 0.02, 100), paying(3, :excess, 0.01, 100)]
  expect earned(agreements, purchases) == "3: 9999999999999.98, 2: 9999999999999.97"

  // These round to the same rebate.
  expect earned([paying(2, :excess, 0.01, 2), paying(3, :everything, 0, 2)], purchases)
    == "3: 200000000000.00, 2: 200000000000.00"
}

test "when nothing counts, a rate on the excess is zero, and one on everything is its tier's" {
  var agreements = [paying(1, :excess, 0, 5), paying(2, :everything, 0, 1)]
  for edit agreement in agreements { agreement.terms.counts = Scope { only: Goods {} } }
  expect earned(agreements, pumps_and_valves(600, 400)) == "2: 10.00, 1: 0.00"
}

test "an agreement that has lost a line doesn't keep it from a third" {
  chain = [annual(1), annual(2, [1]), annual(3, [2])]
  expect earned(chain, pumps_and_valves(600, 400)) == "1: 20.00, 2: 0.00, 3: 20.00"
}

test "a line that two rivals have is lost to the first, and never to one that lost it too" {
  purchases = pumps_and_valves(600, 400)
  both = ranked([annual(1), annual(2), annual(3, [2, 1])], purchases)
  expect both.verdicts(purchases[0]) == [:earns, :earns, :lost_to(1)]
  chain = ranked([annual(1), annual(2, [1]), annual(3), annual(4, [2, 3])], purchases)
  expect chain.verdicts(purchases[0]) == [:earns, :lost_to(1), :earns, :lost_to(3)]
}

test "a return of one cent can lose a tier, which gives its lines to the next agreement" {
  var purchases = pumps_and_valves(2000, 100)
  purchases[0].returned = 0.01
  expect earned([annual(1), pump_promotion(2)], purchases) == "2: 0.00, 1: 42.00"
}

test "a purchase on the last day is included, and one on the next can't even reach a tier" {
  purchases = [bought("2026-04-01", "p1", "pumps", 500), bought("2026-03-31", "p1", "pumps", 600)]
  [in_march] =
    standings_through([annual(1)], purchases, day("2026-03-31"), no_pause) else panic("one")
  expect in_march.counted == 600 and in_march.earned == 0
  through = each(some(day("2026-04-01")), some(day("9999-12-31")), none)
  expect standings_through([annual(1)], purchases, through, no_pause)[0].earned == 22
}

test "no purchases earn nothing" {
  expect earned([annual(1)], []) == "1: 0.00"
  expect earned([], pumps_and_valves(1, 1)) == ""
}

data OutOfTime {}

test "the work stops at a pause that fails" {
  purchases = pumps_and_valves(600, 400)
  expect rank([annual(1)], purchases, () => fail OutOfTime {}) fails OutOfTime {}
  expect ranked([annual(1)], purchases)
    .standings(purchases, () => fail OutOfTime {}) fails OutOfTime {}
}
