fn match_unnamed(amounts: [Money], credited: Total) -> Matched {
  match_credits(amounts.map(amount => Demand { amount }), credited)
}

fn outstanding(amounts: [Money], credited: Total) -> List<Money> {
  match_unnamed(amounts, credited).settlements.map(settled => settled.outstanding)
}

test "credits pay the oldest claims first" {
  expect outstanding([100, 50, 25], 0) == [100, 50, 25]
  expect outstanding([100, 50, 25], 120.01) == [0, 29.99, 25]
  expect outstanding([100, 50, 25], 175) == [0, 0, 0]
}

test "a claim that was given back isn't waiting for a credit" {
  matched = match_unnamed([100, -100, 150], 140)
  expect matched.settlements[0] == Settlement { withdrawn: 100, credited: 0, outstanding: 0 }
  expect matched.settlements[2] == Settlement { withdrawn: 0, credited: 140, outstanding: 10 }
}

test "negative claims cancel the oldest first, and credits pay what's left of them" {
  expect match_unnamed([100, 50, -70, 25, -50], 40).settlements == [
    Settlement { withdrawn: 100, credited: 0, outstanding: 0 },
    Settlement { withdrawn: 20, credited: 30, outstanding: 0 },
    Settlement { withdrawn: 0, credited: 0, outstanding: 0 },
    Settlement { withdrawn: 0, credited: 10, outstanding: 15 },
    Settlement { withdrawn: 0, credited: 0, outstanding: 0 },
  ]
}

test "a negative pool takes back named payments from the newest claim first" {
  demands = [
    Demand { amount: 100, named: 60 },
    Demand { amount: 50 },
    Demand { amount: 25, named: 30 },
  ]
  for (credited, parts) in [
    (90, [65, 0, 25]),
    (85, [60, 0, 25]),
    (70, [60, 0, 10]),
    (59, [59, 0, 0]),
  ] {
    matched = match_credits(demands, Money.units(credited * 100))
    expect matched.settlements.map(settled => settled.credited.units / 100) == parts
  }
}

test "credit beyond what's claimed stays unmatched" {
  expect match_unnamed([], 5).unmatched == 5
  expect match_unnamed([100, -30], 100).unmatched == 30
}

test "a rebate is either unpaid or overpaid" {
  expect balance(100, 80, 30).unpaid == 70 and balance(100, 80, 30).overpaid == 0
  expect balance(0, 80, 30).unpaid == 0 and balance(0, 80, 30).overpaid == 30
  expect balance(0, 80, 30).unclaimed == -80
}
