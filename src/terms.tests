pub fn day(text: Str) -> Date { Date.read(text) else panic("that's a date") }

pub fn code(text: Str) -> Code { Code.read(text) else panic("that's a code") }

pub fn bought(date: Str, sku: Str, category: Str, amount: Total) -> Purchase {
  Purchase { date: day(date), sku: code(sku), category: code(category), amount, returned: 0 }
}

// 2% on everything in 2026, once that reaches 1,000.
pub fn plain_terms() -> Terms {
  Terms {
    name: "Annual",
    starts_on: day("2026-01-01"),
    ends_on: day("2026-12-31"),
    basis: :everything,
    tiers: [tiers.Tier { threshold: 1000, percent: 2 }],
    counts: Scope {},
    earns: Scope {},
  }
}

test "a period includes its first and last days, and no others" {
  inside = bought(each("2026-01-01", "2026-12-31"), "p1", "pumps", 1)
  outside = bought(each("2025-12-31", "2027-01-01", "9999-12-31"), "p1", "pumps", 1)
  expect plain_terms().is_counted(inside) and plain_terms().is_eligible(inside)
  expect not plain_terms().is_counted(outside) and not plain_terms().is_eligible(outside)
}

test "a line may count without earning, or earn without counting" {
  terms = Terms {
    ..plain_terms(),
    counts: json.decode<Scope>(`{"except":{"categories":["parts"]}}`),
    earns: json.decode<Scope>(`{"except":{"categories":["freight"]}}`),
  }

  (freight, part) = (bought("2026-05-01", "f", "Freight", 1), bought("2026-05-01", "g", "Parts", 1))
  expect terms.is_counted(freight) and not terms.is_eligible(freight)
  expect terms.is_eligible(part) and not terms.is_counted(part)
}

test "a scope takes a line by its category or its product, and an exception wins" {
  scope =
    json.decode<Scope>(`{"only":{"categories":["pumps"],"skus":["v1"]},"except":{"skus":["p2"]}}`)
  expect scope.has(bought("2026-05-01", "p1", "pumps", 1))
  expect scope.has(bought("2026-05-01", "v1", "valves", 1))
  expect not scope.has(bought("2026-05-01", "v2", "valves", 1))
  expect not scope.has(bought("2026-05-01", "p2", "pumps", 1))
  expect not Scope { only: Goods {} }.has(bought("2026-05-01", "p1", "pumps", 1))
}
