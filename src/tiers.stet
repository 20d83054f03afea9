// The arithmetic of a rebate: which tier a total reaches, and what that pays.
import json { Json }
import ./money { Money, Total }

pub type Thousandths = Decimal(3)
pub type Percent = Thousandths where 0 < it <= 100

// 100%, in a Percent's units.
const whole = 100_000

pub data Tier { threshold: Total, percent: Percent }
pub Tier is Json

pub type Tiers = List<Tier>
  where 1 <= it.size <= 20 and is_rising(it), "needs 1 to 20 tiers, with rising thresholds"

fn is_rising(tiers: [Tier]) -> Bool {
  every low in 0..tiers.size {
    every high in low + 1..tiers.size { tiers[low].threshold < tiers[high].threshold }
  }
}

// `everything` pays the highest tier's rate on all that earns. `excess` pays each tier's rate on
// the part between its threshold and the next.
pub type Basis = everything | excess
pub Basis is Json

pub fn reached(tiers: Tiers, counted: Total) -> Tier? {
  claim (result is none) == every tier in tiers { counted < tier.threshold }
  claim if result is some(top) {
    tiers.has(top)
      and top.threshold <= counted
      and every tier in tiers { tier.threshold <= top.threshold or counted < tier.threshold }
  }

  tiers.last_where(tier => tier.threshold <= counted)
}

pub data NextTier { threshold: Money, percent: Percent, distance: Money }
pub NextTier is Json

pub fn next(tiers: Tiers, counted: Total) -> NextTier? {
  claim (result is none) == every tier in tiers { tier.threshold <= counted }
  claim if result is some(ahead) {
    ahead.distance > 0
      and counted + ahead.distance == ahead.threshold
      and tiers.any(tier => tier.threshold == ahead.threshold and tier.percent == ahead.percent)
      and every tier in tiers {
        tier.threshold <= counted or ahead.threshold <= tier.threshold
      }
  }

  tier = try tiers.first_where(tier => counted < tier.threshold)
  NextTier { threshold: tier.threshold, percent: tier.percent, distance: tier.threshold - counted }
}

pub spec data Fraction { numerator: Int, denominator: Int }

pub spec fn Fraction.exceeds(self, other: Fraction) -> Bool {
  @numerator * other.denominator > other.numerator * @denominator
}

// The rate in a Percent's units: that of the tier reached, or each band's amount times its percent,
// added up and divided by what counts.
pub spec fn exact_rate(basis: Basis, tiers: Tiers, counted: Total) -> Fraction {
  claim result.denominator > 0

  if basis == :excess and counted > 0 {
    numerator = paid_by_bands(tiers, counted.units, tiers.size)
    return Fraction { numerator, denominator: counted.units }
  }

  if basis == :everything and reached(tiers, counted) is some(top) {
    return Fraction { numerator: top.percent.units, denominator: 1 }
  }

  Fraction { numerator: 0, denominator: 1 }
}

// A percent that isn't rounded, as a fraction of a Percent's units. Two of them can be
// cross-multiplied in an i128.
pub type Rate { numerator: i128, denominator: i128 }
  where 0 < denominator <= money.max_total.units and 0 <= numerator <= denominator * whole

pub spec fn Rate.fraction(self) -> Fraction {
  Fraction { numerator: @numerator, denominator: @denominator }
}

pub fn Rate.exceeds(self, other: Rate) -> Bool {
  claim result == @fraction().exceeds(other.fraction())

  @numerator * other.denominator > other.numerator * @denominator
}

const no_rate = Rate { numerator: 0, denominator: 1 }

// What's paid on all that earns, when this much counts.
pub fn rate(basis: Basis, tiers: Tiers, counted: Total) -> Rate {
  claim result.fraction() == exact_rate(basis, tiers, counted)

  match basis {
    :everything => {
      top = reached(tiers, counted) else return no_rate
      Rate { numerator: top.percent.units, denominator: 1 }
    }
    :excess if counted == 0 => no_rate
    :excess => Rate { numerator: weighted_excess(tiers, counted), denominator: counted.units }
  }
}

// `counted` decides the tier, and the rate is paid on `earning`. The answer is rounded just once.
pub fn rebate(basis: Basis, tiers: Tiers, counted: Total, earning: Total) -> Total {
  claim result <= earning
  claim if reached(tiers, counted) is none or (basis == :excess and counted == 0) { result == 0 }
  claim if basis == :everything and reached(tiers, counted) is some(top) {
    is_nearest(result.units, earning.units * top.percent.units, 100_000)
  }

  claim if basis == :excess and counted > 0 {
    is_nearest(
      result.units,
      earning.units * paid_by_bands(tiers, counted.units, tiers.size),
      counted.units * 100_000,
    )
  }

  claim is_rebate_at(exact_rate(basis, tiers, counted), earning.units, result.units)

  paid = rate(basis, tiers, counted)
  share(earning, paid.numerator, paid.denominator * whole)
}

// Rounding can make two rebates equal, but can't turn their order around.
pub proof fn lower_rate_pays_no_more(
  low: Fraction,
  high: Fraction,
  amount: Int,
  less: Int,
  more: Int,
) {
  require low.denominator > 0 and high.denominator > 0 and amount >= 0 and not low.exceeds(high)
  require is_rebate_at(low, amount, less) and is_rebate_at(high, amount, more)
  claim less <= more
}

spec fn is_rebate_at(paid: Fraction, earning: Int, cents: Int) -> Bool {
  is_nearest(cents, earning * paid.numerator, paid.denominator * 100_000)
}

// Whether `cents` is the fraction rounded to a whole number, with a half going up.
spec fn is_nearest(cents: Int, numerator: Int, denominator: Int) -> Bool {
  (2 * cents - 1) * denominator <= 2 * numerator < (2 * cents + 1) * denominator
}

// The cents in each of the first `count` tiers' bands, times that tier's rate.
spec fn paid_by_bands(tiers: [Tier], counted: Int, count: Int) -> Int {
  if count <= 0 or count > tiers.size { return 0 }
  over = max(counted - tiers[count - 1].threshold.units, 0)
  over_next = if count < tiers.size { max(counted - tiers[count].threshold.units, 0) } else { 0 }
  paid_by_bands(tiers, counted, count - 1) + (over - over_next) * tiers[count - 1].percent.units
}

fn weighted_excess(tiers: Tiers, counted: Total) -> i128 {
  claim result == paid_by_bands(tiers, counted.units, tiers.size)
  claim 0 <= result <= counted.units * whole

  var sum: i128 = 0
  for at, tier in tiers {
    invariant 0 <= sum <= band_start(tiers, at, counted).units * whole

    band = band_start(tiers, at + 1, counted) - band_start(tiers, at, counted)
    sum += i128(band.units) * tier.percent.units
  }

  sum
}

// No band reaches past what was counted.
fn band_start(tiers: Tiers, at: Size, counted: Total) -> Total {
  if at < tiers.size { min(tiers[at].threshold, counted) } else { counted }
}

fn share(amount: Total, numerator: i128, denominator: i128) -> Total {
  require 0 <= numerator <= denominator and 0 < denominator <= i128(money.max_total.units) * whole
  claim result <= amount
  claim is_nearest(result.units, amount.units * numerator, denominator)

  Money.units(Int((2 * numerator * amount.units + denominator) / (2 * denominator)))
}
