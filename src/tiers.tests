const ladder: Tiers = [Tier { threshold: 1000, percent: 2 }, Tier { threshold: 5000, percent: 3.5 }]

test "a rebate on everything pays the top tier's rate from the first cent" {
  expect rebate(:everything, ladder, 999.99, 999.99) == 0
  expect rebate(:everything, ladder, 1000, 1000) == 20
  expect rebate(:everything, ladder, 4999.99, 4999.99) == 100
  expect rebate(:everything, ladder, 5000, 5000) == 175
}

test "a rebate on the excess pays each band at its own rate" {
  expect rebate(:excess, ladder, 1000, 1000) == 0
  expect rebate(:excess, ladder, 3000, 3000) == 40
  expect rebate(:excess, ladder, 6000, 6000) == 115
}

test "what counts decides the tier, and what earns is paid on" {
  expect rebate(:everything, ladder, 5000, 200) == 7
  expect rebate(:everything, ladder, 999, 9000) == 0
  expect rebate(:excess, ladder, 6000, 3000) == 57.50
  expect rebate(:excess, ladder, 2000, 8000) == 80
}

test "half a cent rounds up, and less rounds down" {
  expect rebate(:everything, ladder, 1000, 0.25) == 0.01
  expect rebate(:everything, ladder, 1000, 0.24) == 0
}

test "a threshold of zero pays from the start, and the largest totals fit" {
  flat: Tiers = [Tier { threshold: 0, percent: 100 }]
  expect rebate(:everything, flat, 0, 5) == 5
  expect rebate(:excess, flat, 0, 5) == 0
  expect rebate(each(Basis.all), flat, money.max_total, money.max_total) == money.max_total
}

test "the next tier is the lowest that isn't reached" {
  expect next(ladder, 0)?.distance == 1000
  expect next(ladder, 1000) == NextTier { threshold: 5000, percent: 3.5, distance: 4000 }
  expect next(ladder, 5000) is none
}

test "tiers have to rise" {
  (low, high) = (`{"threshold":1,"percent":1}`, `{"threshold":2,"percent":1}`)
  expect json.try_decode<Tiers>("[{low},{high}]") is not none
  expect json.try_decode<Tiers>(each("[]", "[{high},{low}]", "[{low},{low}]")) is none
}
