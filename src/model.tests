// Runs random histories on the server, and on a plain model that goes through the lines one by one
// in whole cents. The model is written from SPEC.md and NOTES.md, and calls none of the server's
// code.
import json
import keys
import random
import server/scenarios
import ./money { Money }
import ./office { Office, with_server }

with scenarios, Keys, keys.KeyChecks = office.fake_keys()

// Few enough that purchases often fall on the edge of a period or a quarter.
const days: List<Text> = [
  "2025-12-31", "2026-01-01", "2026-03-31", "2026-04-01", "2026-06-30", "2026-07-01", "2026-12-31",
]

const quarter_ends: List<Text> = ["2026-03-31", "2026-06-30", "2026-09-30", "2026-12-31"]

// Each scope's JSON, and the categories that it takes.
const scopes: List<(Text, List<Text>)> = [
  (`{}`, ["a", "b", "c", "d"]),
  (`{"only":{"categories":["a","b"]}}`, ["a", "b"]),
  (`{"only":{"skus":["c-1"],"categories":["b"]}}`, ["b", "c"]),
  (`{"except":{"skus":["a-1"]}}`, ["b", "c", "d"]),
  (`{"except":{"categories":["d"]}}`, ["a", "b", "c"]),
]

data Line { invoice: Int, day: Text, category: Text, cents: Int }

data Deal {
  id: Int = 0,
  from: Text,
  to: Text,
  is_on_excess: Bool,
  tiers: List<(Int, Int)>,  // a threshold in cents, and a whole percent
  counts: Int,
  earns: Int,
  priority: Int,
  excludes: List<Int>,
  claimed: Int = 0,
  credited: Int = 0,
}

data Model { lines: List<Line> = [], deals: List<Deal> = [] }

fn Deal.takes(self, scope: Int, line: Line) -> Bool {
  @from <= line.day <= @to and scopes[scope].1.has(line.category)
}

fn Deal.counted(self, lines: [Line]) -> Int {
  lines.filter(line => @takes(@counts, line)).sum(line => line.cents)
}

fn Model.earns(self, deal: Deal, line: Line) -> Bool {
  if not deal.takes(deal.earns, line) or deal.counted(@lines) < deal.tiers[0].0 { return false }
  for rival in @deals {
    is_ahead = (rival.priority, -rival.id) > (deal.priority, -deal.id)
    clashes = rival.excludes.has(deal.id) or deal.excludes.has(rival.id)
    if is_ahead and clashes and @earns(rival, line) { return false }
  }

  true
}

fn Model.earned(self, deal: Deal) -> Int {
  counted = deal.counted(@lines)
  earning = @lines.filter(line => @earns(deal, line)).sum(line => line.cents)

  // Each tier that's reached adds the step in its rate, on everything or on what's over it.
  var rate = 0, on_excess = 0
  for (threshold, percent) in deal.tiers.filter(tier => tier.0 <= counted) {
    on_excess += (percent - rate) * (counted - threshold)
    rate = percent
  }

  if not deal.is_on_excess { return (earning * rate + 50) / 100 }
  if counted == 0 { 0 } else { (earning * on_excess + 50 * counted) / (100 * counted) }
}

fn Deal.terms(self) -> Text {
  tiers = @tiers.map(((cents, percent)) => {
    json.object().put("threshold", Money.units(cents)).put("percent", percent).finish()
  })

  office.agreement(
    basis: if @is_on_excess { "excess" } else { "everything" },
    tiers: "[{tiers.join(",")}]",
    counts: scopes[@counts].0,
    earns: scopes[@earns].0,
    priority: @priority,
    excludes: @excludes,
  )
    .replace(`"starts_on":"2026-01-01"`, "\"starts_on\":\"{@from}\"")
    .replace(`"ends_on":"2026-12-31"`, "\"ends_on\":\"{@to}\"")
}

fn Model.agree(edit self, edit rng: random.Rng, acme: Office) {
  first = rng.below(3) * 5000
  deal = Deal {
    from: days[rng.below(4)],
    to: days[3 + rng.below(4)],
    is_on_excess: rng.below(2) == 0,
    tiers: List.filled_by(1 + rng.below(3), at => (first + at * 15_000, 1 + rng.below(9))),
    counts: rng.below(scopes.size),
    earns: rng.below(scopes.size),
    priority: rng.below(2),
    excludes: @deals.filter(_ => rng.below(2) == 0).map(other => other.id),
  }

  @deals.push(Deal { ..deal, id: acme.agree(deal.terms()) })
}

fn Model.buy(edit self, edit rng: random.Rng, acme: Office) {
  (day, category) = (days[rng.below(days.size)], scopes[0].1[rng.below(4)])
  cents = if rng.below(2) == 0 { 5000 } else { 1 + rng.below(20_000) }
  invoice = acme.buy("i{@lines.size}", day, [(category, Money.units(cents))])
  @lines.push(Line { invoice, day, category, cents })
}

fn Model.send_back(edit self, edit rng: random.Rng, acme: Office) {
  edit line = @lines[rng.below(@lines.size)]
  if line.cents == 0 { return }
  cents = 1 + rng.below(line.cents)
  _ = acme.send_back(line.invoice, "r{line.cents}", "2027-01-15", [(1, Money.units(cents))])
  line.cents -= cents
}

fn Model.receive(edit self, edit rng: random.Rng, acme: Office) {
  edit deal = @deals[rng.below(@deals.size)]
  cents = 1 + rng.below(500)
  _ = acme.receive("c{deal.id}-{deal.credited}", [(deal.id, Money.units(cents))])
  deal.credited += cents
}

fn Model.prepare(edit self, acme: Office, quarter: Int) {
  so_far = Model { ..self, lines: @lines.filter(line => line.day <= quarter_ends[quarter]) }
  var expected = List<Text>()
  for edit deal in @deals {
    amount = so_far.earned(deal) - deal.claimed
    if amount != 0 { expected.push("{deal.id}: {Money.units(amount)}") }
    deal.claimed += amount
  }

  reply = acme.prepare("2026-Q{quarter + 1}")
  expect expected == List.filled_by(reply.int_at("claims.size"), at => {
    "{reply.int_at("claims.{at}.agreement_id")}: {reply.json_at("claims.{at}.amount")}"
  })
}

fn Model.compare(self, acme: Office) {
  var unpaid = 0
  for deal in @deals {
    shown = acme.get("/agreements/{deal.id}/statement")
    expect ["counted", "earned", "claimed", "credited"].map(name => shown.json_at(name))
      == [deal.counted(@lines), @earned(deal), deal.claimed, deal.credited].map(
        cents => "{Money.units(cents)}"
      )
    unpaid += max(@earned(deal) - deal.credited, 0)

    listed = acme.get("/agreements/{deal.id}/lines")
    expect List.filled_by(
      listed.int_at("items.size"),
      at => listed.json_at("items.{at}.verdict") == `"earns"`,
    ) == @lines.filter(line => deal.from <= line.day <= deal.to).map(line => @earns(deal, line))
  }

  expect acme.manager.get("/reports/unpaid").json_at("items.0.unpaid") == "{Money.units(unpaid)}"
}

test "a year of agreements, purchases, returns, claims and credits agrees with a plain model" {
  set_time_limit(120s)
  var rng = random.new(each(0..24)), model = Model {}
  with_server(() => {
    acme = Office.open()
    model.agree(edit rng, acme)
    for quarter in 0..4 {
      model.agree(edit rng, acme)
      for _ in 0..5 { model.buy(edit rng, acme) }
      for _ in 0..2 { model.send_back(edit rng, acme) }
      model.receive(edit rng, acme)
      model.prepare(acme, quarter)
      model.compare(acme)
    }
  })
}
