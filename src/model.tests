// Runs random histories on the server, and on a plain model that goes through the lines one by one
// in whole cents. The model is written from SPEC.md and NOTES.md, and calls none of the server's
// code.
import json { Json }
import keys
import random { Rng }
import server/scenarios
import ./money { Money }
import ./office { Office, added_id, with_server }

with scenarios, Keys, keys.KeyChecks = office.fake_keys()

// Few enough that purchases often fall on the edge of a period or a quarter. The last is today.
const days: List<Text> = [
  "2025-12-31", "2026-01-01", "2026-02-14", "2026-03-31", "2026-04-01", "2026-06-30", "2026-07-01",
  "2026-12-31", "2027-02-28", "2027-03-01",
]

const quarter_ends: List<Text> = ["2026-03-31", "2026-06-30", "2026-09-30", "2026-12-31"]

// Any product may be in any category, and "B" and "D" are both.
const categories: List<Text> = ["A", "B", "C", "D"]
const skus: List<Text> = ["B", "D", "P", "Q", "R", "S"]

type Percent = Decimal(3)

data Goods is Json { categories: List<Text>, skus: List<Text> }
data Scope is Json { only: Goods?, except: Goods }
data Tier is Json { threshold: Money, percent: Percent }

data Terms is Json {
  name: Text = "Deal",
  starts_on: Text,
  ends_on: Text,
  basis: Text,
  tiers: List<Tier>,
  counts: Scope,
  earns: Scope,
  priority: Int,
  excludes: List<Int>,
}

data Deal { id: Int, terms: Terms, claimed: Int = 0 }
data Item is Json { sku: Text, category: Text, amount: Money }
data Invoice { id: Int, day: Text, items: List<Item> }
data Returned is Json { line: Int, amount: Money }
data Return { id: Int, invoice: Int, parts: List<Returned> }
data Credited is Json { agreement_id: Int, amount: Money }
data Credit { id: Int, parts: List<Credited> }

// One supplier's records.
data Model {
  acme: Office,
  deals: List<Deal> = [],
  invoices: List<Invoice> = [],
  returns: List<Return> = [],
  credits: List<Credit> = [],
  documents: Int = 0,
}

// ## The rules

data Line { invoice: Int, number: Int, day: Text, item: Item, cents: Int }

// What was bought by `through`, less all of its returns.
fn Model.lines(self, through: Str = "9999-12-31") -> List<Line> {
  var lines = List<Line>()
  for invoice in @invoices.filter(invoice => invoice.day <= through) {
    returned = @returns.filter(one => one.invoice == invoice.id).flat_map(one => one.parts)
    for at, item in invoice.items {
      left = item.amount - returned.filter(part => part.line == at + 1).sum(part => part.amount)
      lines.push(Line {
        invoice: invoice.id,
        number: at + 1,
        day: invoice.day,
        item,
        cents: left.units,
      })
    }
  }

  lines
}

fn Goods.has(self, item: Item) -> Bool { @categories.has(item.category) or @skus.has(item.sku) }

fn Terms.covers(self, line: Line) -> Bool { @starts_on <= line.day <= @ends_on }

fn Terms.takes(self, scope: Scope, line: Line) -> Bool {
  is_wanted = scope.only.map(goods => goods.has(line.item)) else true
  @covers(line) and is_wanted and not scope.except.has(line.item)
}

fn Terms.counted(self, lines: [Line]) -> Int {
  lines.filter(line => @takes(@counts, line)).sum(line => line.cents)
}

fn Model.earns(self, deal: Deal, line: Line, lines: [Line]) -> Bool {
  terms = deal.terms
  if not terms.takes(terms.earns, line) { return false }
  if terms.counted(lines) < terms.tiers[0].threshold.units { return false }
  for rival in @deals {
    is_ahead = (rival.terms.priority, -rival.id) > (terms.priority, -deal.id)
    clashes = rival.terms.excludes.has(deal.id) or terms.excludes.has(rival.id)
    if is_ahead and clashes and @earns(rival, line, lines) { return false }
  }

  true
}

fn Model.earned(self, deal: Deal, lines: [Line]) -> Int {
  counted = deal.terms.counted(lines)
  earning = lines.filter(line => @earns(deal, line, lines)).sum(line => line.cents)

  // Each tier that's reached adds the step in its rate, on everything or on what's over it. A rate
  // is in thousandths of a percent.
  var rate = 0, on_excess = 0
  for tier in deal.terms.tiers.filter(tier => tier.threshold.units <= counted) {
    on_excess += (tier.percent.units - rate) * (counted - tier.threshold.units)
    rate = tier.percent.units
  }

  if deal.terms.basis == "everything" { return (earning * rate + 50_000) / 100_000 }
  if counted == 0 {
    0
  } else {
    (earning * on_excess + 50_000 * counted) / (100_000 * counted)
  }
}

fn Model.credited(self, deal: Int) -> Int {
  parts = @credits.flat_map(credit => credit.parts)
  parts.filter(part => part.agreement_id == deal).sum(part => part.amount.units)
}

// ## What the office does

fn pick<T: Copy>(edit rng: Rng, choices: [T]) -> T { copy choices[rng.below(choices.size)] }

// These name few codes, so that the server has lines to add together.
fn random_goods(edit rng: Rng, most: Int) -> Goods {
  Goods {
    categories: rng.sample(categories, rng.below(most + 1)),
    skus: rng.sample(skus, rng.below(most + 1)),
  }
}

fn random_scope(edit rng: Rng) -> Scope {
  Scope {
    only: if rng.below(3) == 0 { random_goods(edit rng, 2) } else { none },
    except: random_goods(edit rng, rng.below(2)),
  }
}

fn random_terms(edit rng: Rng, others: [Deal]) -> Terms {
  first = rng.below(3) * 5000
  Terms {
    starts_on: pick(edit rng, days[..5]),
    ends_on: pick(edit rng, days[4..]),
    basis: pick(edit rng, ["everything", "excess"]),
    tiers: List.filled_by(1 + rng.below(3), at => Tier {
      threshold: Money.units(first + at * 25_000),
      percent: Percent.units(
        if rng.below(2) == 0 { 1000 * (1 + rng.below(9)) } else { 1 + rng.below(100_000) }
      ),
    }),
    counts: random_scope(edit rng),
    earns: random_scope(edit rng),
    priority: rng.below(3) - 1,
    excludes: others.filter(_ => rng.below(2) == 0).map(other => other.id),
  }
}

// Each supplier's documents have the same numbers as the other's.
fn Model.document(edit self, day: Str, lines: Str) -> Text {
  @documents += 1
  json.object().put("number", "{@documents}").put("date", day).raw("lines", lines).finish()
}

fn Model.agree(edit self, edit rng: Rng) {
  terms = random_terms(edit rng, @deals)
  @deals.push(Deal { id: @acme.agree(json.encode(terms)), terms })
}

fn Model.buy(edit self, edit rng: Rng) {
  day = pick(edit rng, days)
  items = List.filled_by(1 + rng.below(4), _ => Item {
    sku: pick(edit rng, skus),
    category: pick(edit rng, categories),
    amount: Money.units(if rng.below(2) == 0 { 5000 } else { rng.below(20_000) }),
  })

  body = @document(day, json.encode(items))
  @invoices.push(Invoice { id: added_id(@acme.enter("/invoices", body)), day, items })
}

// The model doesn't keep a return's date, which may be in any later period or quarter.
fn Model.send_back(edit self, edit rng: Rng) {
  invoice = rng.choice(@invoices) else return
  kept = @lines().filter(line => line.invoice == invoice.id and line.cents > 0)
  parts = rng.sample(kept, 1 + rng.below(2)).map(line => Returned {
    line: line.number,
    amount: Money.units(pick(edit rng, [1, line.cents, 1 + rng.below(line.cents)])),
  })

  if parts.is_empty() { return }
  body = @document(pick(edit rng, days.filter(day => day >= invoice.day)), json.encode(parts))
  id = added_id(@acme.enter("/invoices/{invoice.id}/returns", body))
  @returns.push(Return { id, invoice: invoice.id, parts })
}

fn Model.receive(edit self, edit rng: Rng) {
  parts = List.filled_by(1 + rng.below(2), _ => Credited {
    agreement_id: pick(edit rng, @deals).id,
    amount: Money.units(1 + rng.below(500)),
  })

  body = @document(pick(edit rng, days), json.encode(parts))
  @credits.push(Credit { id: added_id(@acme.enter("/credits", body)), parts })
}

fn Model.prepare(edit self, quarter: Int) {
  lines = @lines(quarter_ends[quarter])
  var expected = List<Text>()
  for at in 0..@deals.size {
    amount = @earned(@deals[at], lines) - @deals[at].claimed
    if amount != 0 { expected.push("{@deals[at].id}: {Money.units(amount)}") }
    @deals[at].claimed += amount
  }

  reply = @acme.prepare("2026-Q{quarter + 1}")
  expect expected == List.filled_by(reply.int_at("claims.size"), at => {
    "{reply.int_at("claims.{at}.agreement_id")}: {reply.json_at("claims.{at}.amount")}"
  })
}

// ## What the server has to show

fn Model.compare(self) {
  lines = @lines()
  var unpaid = 0
  for deal in @deals {
    (earned, credited) = (@earned(deal, lines), @credited(deal.id))
    shown = @acme.get("/agreements/{deal.id}/statement")
    expect ["counted", "earned", "claimed", "credited"].map(name => shown.json_at(name))
      == [deal.terms.counted(lines), earned, deal.claimed, credited].map(
        cents => "{Money.units(cents)}"
      )
    unpaid += max(earned - credited, 0)

    listed = @acme.get("/agreements/{deal.id}/lines")
    expect List.filled_by(
      listed.int_at("items.size"),
      at => listed.json_at("items.{at}.verdict") == `"earns"`,
    ) == lines.filter(line => deal.terms.covers(line)).map(line => @earns(deal, line, lines))
  }

  report = @acme.manager.get("/reports/unpaid")
  expect report.json_at("items.{@acme.supplier - 1}.unpaid") == "{Money.units(unpaid)}"
}

test "a year of agreements, purchases, returns, claims and credits agrees with a plain model" {
  set_time_limit(120s)
  var rng = random.new(each(0..24))
  with_server(() => {
    acme = Office.open()
    var models = [Model { acme }, Model { acme: acme.with_supplier("Bolt") }]
    for edit model in models { model.agree(edit rng) }
    for quarter in 0..4 {
      for edit model in models {
        model.agree(edit rng)
        for _ in 0..5 { model.buy(edit rng) }
        for _ in 0..2 { model.send_back(edit rng) }
        model.receive(edit rng)
        model.prepare(quarter)
        model.compare()
      }
    }
  })
}
