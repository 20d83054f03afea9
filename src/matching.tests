fn demand(amount: Money, named: Total = 0, write_offs: Total = 0) -> Demand {
  Demand { amount, named, write_offs }
}

fn match_unnamed(amounts: [Money], credited: Total) -> Matched {
  match_credits(amounts.map(amount => demand(amount)), credited)
}

fn outstanding(amounts: [Money], credited: Total) -> List<Money> {
  match_unnamed(amounts, credited).settlements.map(settled => settled.outstanding)
}

test "credits pay the oldest claims first" {
  expect outstanding([100, 50, 25], 0) == [100, 50, 25]
  expect outstanding([100, 50, 25], 120.01) == [0, 29.99, 25]
  expect outstanding([100, 50, 25], 175) == [0, 0, 0]
}

test "a claim that was given back isn't waiting for a credit" {
  matched = match_unnamed([100, -100, 150], 140)
  expect matched.settlements[0]
    == Settlement { withdrawn: 100, credited: 0, written_off: 0, outstanding: 0 }
  expect matched.settlements[2]
    == Settlement { withdrawn: 0, credited: 140, written_off: 0, outstanding: 10 }
}

test "negative claims cancel the oldest first, and credits pay what's left of them" {
  expect match_unnamed([100, 50, -70, 25, -50], 40).settlements == [
    Settlement { withdrawn: 100, credited: 0, written_off: 0, outstanding: 0 },
    Settlement { withdrawn: 20, credited: 30, written_off: 0, outstanding: 0 },
    Settlement { withdrawn: 0, credited: 0, written_off: 0, outstanding: 0 },
    Settlement { withdrawn: 0, credited: 10, written_off: 0, outstanding: 15 },
    Settlement { withdrawn: 0, credited: 0, written_off: 0, outstanding: 0 },
  ]
}

test "a negative pool takes back named payments from the newest claim first" {
  demands = [demand(100, named: 60), demand(50), demand(25, named: 30)]
  for (credited, parts) in [
    (90, [65, 0, 25]),
    (85, [60, 0, 25]),
    (70, [60, 0, 10]),
    (59, [59, 0, 0]),
  ] {
    matched = match_credits(demands, Money.units(credited * 100))
    expect matched.settlements.map(settled => settled.credited.units / 100) == parts
  }
}

test "the pool pays what's written off last, and oldest first" {
  demands = [demand(100, write_offs: 30), demand(50, write_offs: 20)]
  cases: List<(Total, List<Money>)> = [
    (0, [30, 20]),
    (100, [30, 20]),
    (100.01, [29.99, 20]),
    (135, [0, 15]),
    (151, [0, 0]),
  ]

  for (credited, written_off) in cases {
    expect match_credits(demands, credited).settlements.map(one => one.written_off) == written_off
  }
}

test "write-offs cover only what negative claims and named payments have left" {
  demands = [demand(100, named: 50, write_offs: 60), demand(-20)]
  expect match_credits(demands, 50).settlements[0]
    == Settlement { withdrawn: 20, credited: 50, written_off: 30, outstanding: 0 }

  // What the pool takes back is covered too.
  expect match_credits(demands, 10).settlements[0]
    == Settlement { withdrawn: 20, credited: 10, written_off: 60, outstanding: 10 }
}

fn cents(count: u8) -> Total { Money.units(count) }

test "writing off what's outstanding moves just that much, and changes nothing else" (
  drawn: [(i8, u8, u8); 5],
  credited: u8,
) {
  demands = drawn.map(((amount, named, write_offs)) => Demand {
    amount: Money.units(amount + 64),
    named: cents(named / 4),
    write_offs: cents(write_offs / 8),
  })

  before = match_credits(demands, cents(credited))
  for at, settled in before.settlements {
    for amount in [min(settled.outstanding, 0.01), settled.outstanding] {
      var entered = copy demands, expected = copy before
      entered[at].write_offs += amount
      expected.settlements[at].written_off += amount
      expected.settlements[at].outstanding -= amount
      expect match_credits(entered, cents(credited)) == expected
    }
  }
}

test "credit beyond what's claimed stays unmatched" {
  expect match_unnamed([], 5).unmatched == 5
  expect match_unnamed([100, -30], 100).unmatched == 30
}

test "a rebate is either unpaid or overpaid" {
  expect balance(100, 80, 30, 0).unpaid == 70 and balance(100, 80, 30, 0).overpaid == 0
  expect balance(0, 80, 30, 0).unpaid == 0 and balance(0, 80, 30, 0).overpaid == 30
  expect balance(0, 80, 30, 0).unclaimed == -80
}

test "what's written off lowers what's unpaid, and is never overpaid" {
  expect balance(100, 80, 30, 50).unpaid == 20
  expect balance(40, 80, 30, 50).unpaid == 0
  expect balance(40, 80, 30, 50).overpaid == 0
  expect balance(10, 80, 30, 50).overpaid == 20
}
