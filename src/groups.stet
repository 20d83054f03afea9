// There may be millions of lines, so the database adds up those that no agreement can tell apart.
// This says which those are, and proves that adding them up changes nothing that's earned.
import time { Date }
import ./earnings { Contender, bought_by, counted_under, earning_under, earns, is_after, kept }
import ./fields { Code }
import ./terms { Agreement, Goods, Purchase, Scope, Terms, falls_under }

// The days and the codes that make a difference to some agreement.
pub data Distinctions {
  starts: List<Date>,
  ends: List<Date>,
  skus: Set<Code>,
  categories: Set<Code>,
}

// A cutoff is one more end, so that no group has lines on both sides of it.
pub fn distinctions(agreements: [Agreement], through: Date?) -> Distinctions {
  // Postgres finds a day's place among these by a binary search.
  claim result.starts.is_sorted() and result.ends.is_sorted()
  claim every agreement in agreements { has_all_of(result, agreement.terms) }
  claim if through is some(last) { result.ends.has(last) }

  var ends = agreements.map(agreement => agreement.terms.ends_on)
  if through is some(last) { ends.push(last) }
  var skus = Set<Code>(), categories = Set<Code>()
  for at, agreement in agreements {
    invariant every done in 0..at { has_codes_of(skus, categories, agreements[done].terms) }

    add_codes(edit skus, edit categories, agreement.terms)
  }

  starts = agreements.map(agreement => agreement.terms.starts_on)
  Distinctions { starts: starts.sorted(), ends: ends.sorted(), skus, categories }
}

fn add_codes(edit skus: Set<Code>, edit categories: Set<Code>, agreed: Terms) {
  claim has_codes_of(skus, categories, agreed)
  claim every sku in old skus { skus.has(sku) }
  claim every category in old categories { categories.has(category) }

  add_scope(edit skus, edit categories, agreed.counts)
  add_scope(edit skus, edit categories, agreed.earns)
}

fn add_scope(edit skus: Set<Code>, edit categories: Set<Code>, scope: Scope) {
  skus.add_all(scope.except.skus)
  categories.add_all(scope.except.categories)
  wanted = scope.only else return
  skus.add_all(wanted.skus)
  categories.add_all(wanted.categories)
}

spec fn has_all_of(known: Distinctions, agreed: Terms) -> Bool {
  known.starts.has(agreed.starts_on)
    and known.ends.has(agreed.ends_on)
    and has_codes_of(known.skus, known.categories, agreed)
}

spec fn has_codes_of(skus: Set<Code>, categories: Set<Code>, agreed: Terms) -> Bool {
  has_goods(skus, categories, agreed.counts.except)
    and has_goods(skus, categories, agreed.earns.except)
    and (if agreed.counts.only is some(wanted) { has_goods(skus, categories, wanted) })
    and (if agreed.earns.only is some(wanted) { has_goods(skus, categories, wanted) })
}

spec fn has_goods(skus: Set<Code>, categories: Set<Code>, goods: Goods) -> Bool {
  (every sku in goods.skus { skus.has(sku) })
    and every category in goods.categories { categories.has(category) }
}

// What the query in purchases.stet groups by, which purchases.tests compares with this.
pub data Key { starts_passed: Int, ends_passed: Int, sku: Code?, category: Code? }

pub fn Distinctions.key(self, purchase: Purchase) -> Key {
  Key {
    starts_passed: @starts.count(start => start <= purchase.date),
    ends_passed: @ends.count(end => end < purchase.date),
    sku: if @skus.has(purchase.sku) { purchase.sku } else { none },
    category: if @categories.has(purchase.category) { purchase.category } else { none },
  }
}

// Lines with the same key are alike to every agreement, and are on the same side of the cutoff.
pub proof fn same_key_is_alike(
  agreements: [Agreement],
  through: Date?,
  one: Purchase,
  other: Purchase,
) {
  spec known = distinctions(agreements, through)

  require known.key(one) == known.key(other)

  claim is_after(one, through) == is_after(other, through)
  claim every agreement in agreements { are_alike(agreement.terms, one, other) }

  same_starts(known.starts, one.date, other.date)
  same_ends(known.ends, one.date, other.date)
}

spec fn are_alike(agreed: Terms, one: Purchase, other: Purchase) -> Bool {
  falls_under(agreed, agreed.counts, one) == falls_under(agreed, agreed.counts, other)
    and falls_under(agreed, agreed.earns, one) == falls_under(agreed, agreed.earns, other)
}

proof fn same_starts(starts: [Date], one: Date, other: Date) {
  require starts.count(start => start <= one) == starts.count(start => start <= other)
  claim every start in starts { (start <= one) == (start <= other) }
}

proof fn same_ends(ends: [Date], one: Date, other: Date) {
  require ends.count(end => end < one) == ends.count(end => end < other)
  claim every end in ends { (end < one) == (end < other) }
}

// There's one group for each key, with the value that's left of all the lines that have that key.
spec fn are_groups_of(known: Distinctions, groups: [Purchase], lines: [Purchase]) -> Bool {
  are_sums(known, groups, lines) and every line in lines { has_group(known, groups, line) }
}

spec fn are_sums(known: Distinctions, groups: [Purchase], lines: [Purchase]) -> Bool {
  every at, group in groups {
    not has_group(known, groups[..at], group)
      and kept(group)
        == lines.sum(line => if known.key(line) == known.key(group) { kept(line) } else { 0 })
  }
}

spec fn has_group(known: Distinctions, groups: [Purchase], line: Purchase) -> Bool {
  groups.any(group => known.key(group) == known.key(line))
}

// What counts is the same for the groups as for the lines.
pub proof fn groups_count_as_lines_do(
  agreements: [Agreement],
  through: Date?,
  groups: [Purchase],
  lines: [Purchase],
  agreement: Agreement,
) {
  spec known = distinctions(agreements, through)

  require are_groups_of(known, groups, lines) and agreements.has(agreement)

  claim counted_under(agreement.terms, bought_by(groups, through))
    == counted_under(agreement.terms, bought_by(lines, through))

  prove every group in groups {
    every line in lines {
      if known.key(group) == known.key(line) {
        is_after(group, through) == is_after(line, through)
          and are_alike(agreement.terms, group, line)
      }
    }
  } by {
    same_key_is_alike(agreements, through, group, line)
  }

  sums_agree(
    known,
    groups,
    lines,
    purchase => not is_after(purchase, through)
      and falls_under(agreement.terms, agreement.terms.counts, purchase),
  )
}

// So is what earns, and a rebate depends on nothing but those two.
pub proof fn groups_earn_as_lines_do(
  agreements: [Agreement],
  through: Date?,
  groups: [Purchase],
  lines: [Purchase],
  ranked: [Contender],
  at: Int,
) {
  spec known = distinctions(agreements, through)

  require are_groups_of(known, groups, lines)
  require every contender in ranked { agreements.has(contender.agreement) }

  claim earning_under(ranked, at, bought_by(groups, through))
    == earning_under(ranked, at, bought_by(lines, through))

  prove every group in groups {
    every line in lines {
      if known.key(group) == known.key(line) {
        is_after(group, through) == is_after(line, through)
          and earns(ranked, at, group) == earns(ranked, at, line)
      }
    }
  } by {
    same_key_is_alike(agreements, through, group, line)
    earn_alike(agreements, ranked, at, group, line)
  }

  sums_agree(
    known,
    groups,
    lines,
    purchase => not is_after(purchase, through) and earns(ranked, at, purchase),
  )
}

proof fn earn_alike(
  agreements: [Agreement],
  ranked: [Contender],
  at: Int,
  one: Purchase,
  other: Purchase,
) {
  require every contender in ranked { agreements.has(contender.agreement) }
  require every agreement in agreements { are_alike(agreement.terms, one, other) }
  claim every place: Int {
    if place <= at { earns(ranked, place, one) == earns(ranked, place, other) }
  }

  decreases max(at + 1, 0)

  if at >= 0 { earn_alike(agreements, ranked, at - 1, one, other) }
}

proof fn sums_agree(
  known: Distinctions,
  groups: [Purchase],
  lines: [Purchase],
  is_wanted: fn(Purchase) -> Bool,
) {
  require are_sums(known, groups, lines)
  require every group in groups {
    every line in lines {
      if known.key(group) == known.key(line) { is_wanted(group) == is_wanted(line) }
    }
  }

  claim groups.sum(group => if is_wanted(group) { kept(group) } else { 0 })
    == lines.sum(line => if is_wanted(line) and has_group(known, groups, line) {
      kept(line)
    } else {
      0
    })

  if groups.size > 0 {
    sums_agree(known, groups[..groups.size - 1], lines, is_wanted)
  }
}
