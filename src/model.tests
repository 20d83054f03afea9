// Runs random histories on the server, and on a plain model that goes through the lines one by one
// in whole cents. The model is written from SPEC.md and NOTES.md, and calls none of the server's
// code.
import json { Json }
import keys
import random { Rng }
import server/scenarios
import ./money { Money }
import ./office { Office, added_id, with_server }

with scenarios, Keys, keys.KeyChecks = office.fake_keys()

// Few enough that purchases often fall on the edge of a period or a quarter. The last is today.
const days: List<Text> = [
  "2025-12-31", "2026-01-01", "2026-02-14", "2026-03-31", "2026-04-01", "2026-06-30", "2026-07-01",
  "2026-12-31", "2027-02-28", "2027-03-01",
]

const quarter_ends: List<Text> = ["2026-03-31", "2026-06-30", "2026-09-30", "2026-12-31"]

// Any product may be in any category, and "B" and "D" are both.
const categories: List<Text> = ["A", "B", "C", "D"]
const skus: List<Text> = ["B", "D", "P", "Q", "R", "S"]

type Percent = Decimal(3)

data Goods is Json { categories: List<Text>, skus: List<Text> }
data Scope is Json { only: Goods?, except: Goods }
data Tier is Json { threshold: Money, percent: Percent }

data Terms is Json {
  name: Text = "Deal",
  starts_on: Text,
  ends_on: Text,
  basis: Text,
  tiers: List<Tier>,
  counts: Scope,
  earns: Scope,
  priority: Int,
  excludes: List<Int>,
}

data Claim { quarter: Int, cents: Int }
data Deal { id: Int, terms: Terms, claims: List<Claim> = [] }
data Item is Json { sku: Text, category: Text, amount: Money }
data Invoice { id: Int, day: Text, items: List<Item> }
data Returned is Json { line: Int, amount: Money }
data Return { id: Int, invoice: Int, parts: List<Returned> }
data Credited is Json { agreement_id: Int, amount: Money }
data Credit { id: Int, parts: List<Credited> }

// One supplier's records.
data Model {
  acme: Office,
  deals: List<Deal> = [],
  invoices: List<Invoice> = [],
  returns: List<Return> = [],
  credits: List<Credit> = [],
  documents: Int = 0,
  last_prepared: Int = 0,
}

// ## The rules

data Line { invoice: Int, number: Int, day: Text, item: Item, cents: Int }

// What was bought by `through`, less all of its returns.
fn Model.lines(self, through: Str = "9999-12-31") -> List<Line> {
  var lines = List<Line>()
  for invoice in @invoices.filter(invoice => invoice.day <= through) {
    returned = @returns.filter(one => one.invoice == invoice.id).flat_map(one => one.parts)
    for at, item in invoice.items {
      left = item.amount - returned.filter(part => part.line == at + 1).sum(part => part.amount)
      lines.push(Line {
        invoice: invoice.id,
        number: at + 1,
        day: invoice.day,
        item,
        cents: left.units,
      })
    }
  }

  lines
}

fn Goods.has(self, item: Item) -> Bool { @categories.has(item.category) or @skus.has(item.sku) }

fn Terms.covers(self, line: Line) -> Bool { @starts_on <= line.day <= @ends_on }

fn Terms.takes(self, scope: Scope, line: Line) -> Bool {
  is_wanted = scope.only.map(goods => goods.has(line.item)) else true
  @covers(line) and is_wanted and not scope.except.has(line.item)
}

fn Terms.counted(self, lines: [Line]) -> Int {
  lines.filter(line => @takes(@counts, line)).sum(line => line.cents)
}

fn Model.earns(self, deal: Deal, line: Line, lines: [Line]) -> Bool {
  terms = deal.terms
  if not terms.takes(terms.earns, line) { return false }
  if terms.counted(lines) < terms.tiers[0].threshold.units { return false }
  for rival in @deals {
    is_ahead = (rival.terms.priority, -rival.id) > (terms.priority, -deal.id)
    clashes = rival.terms.excludes.has(deal.id) or terms.excludes.has(rival.id)
    if is_ahead and clashes and @earns(rival, line, lines) { return false }
  }

  true
}

fn Model.earned(self, deal: Deal, lines: [Line]) -> Int {
  counted = deal.terms.counted(lines)
  earning = lines.filter(line => @earns(deal, line, lines)).sum(line => line.cents)

  // Each tier that's reached adds the step in its rate, on everything or on what's over it. A rate
  // is in thousandths of a percent.
  var rate = 0, on_excess = 0
  for tier in deal.terms.tiers.filter(tier => tier.threshold.units <= counted) {
    on_excess += (tier.percent.units - rate) * (counted - tier.threshold.units)
    rate = tier.percent.units
  }

  if deal.terms.basis == "everything" { return (earning * rate + 50_000) / 100_000 }
  if counted == 0 {
    0
  } else {
    (earning * on_excess + 50_000 * counted) / (100_000 * counted)
  }
}

fn Deal.claimed(self) -> Int { @claims.sum(one => one.cents) }

fn Model.credited(self, deal: Int) -> Int {
  parts = @credits.flat_map(credit => credit.parts)
  parts.filter(part => part.agreement_id == deal).sum(part => part.amount.units)
}

// ## What the office does

fn pick<T: Copy>(edit rng: Rng, choices: [T]) -> T { copy choices[rng.below(choices.size)] }

// These name few codes, so that the server has lines to add together.
fn random_goods(edit rng: Rng, most: Int) -> Goods {
  Goods {
    categories: rng.sample(categories, rng.below(most + 1)),
    skus: rng.sample(skus, rng.below(most + 1)),
  }
}

fn random_scope(edit rng: Rng) -> Scope {
  Scope {
    only: if rng.below(3) == 0 { random_goods(edit rng, 2) } else { none },
    except: random_goods(edit rng, rng.below(2)),
  }
}

fn random_terms(edit rng: Rng, others: [Deal]) -> Terms {
  first = rng.below(3) * 5000
  Terms {
    starts_on: pick(edit rng, days[..5]),
    ends_on: pick(edit rng, days[4..]),
    basis: pick(edit rng, ["everything", "excess"]),
    tiers: List.filled_by(1 + rng.below(3), at => Tier {
      threshold: Money.units(first + at * 25_000),
      percent: Percent.units(
        if rng.below(2) == 0 { 1000 * (1 + rng.below(9)) } else { 1 + rng.below(100_000) }
      ),
    }),
    counts: random_scope(edit rng),
    earns: random_scope(edit rng),
    priority: rng.below(3) - 1,
    excludes: others.filter(_ => rng.below(2) == 0).map(other => other.id),
  }
}

// Each supplier's documents have the same numbers as the other's.
fn Model.document(edit self, day: Str, lines: Str) -> Text {
  @documents += 1
  json.object().put("number", "{@documents}").put("date", day).raw("lines", lines).finish()
}

fn Model.agree(edit self, edit rng: Rng) {
  terms = random_terms(edit rng, @deals)
  @deals.push(Deal { id: @acme.agree(json.encode(terms)), terms })
}

fn Model.correct(edit self, edit rng: Rng) {
  at = rng.below(@deals.size)
  id = @deals[at].id
  terms = random_terms(edit rng, @deals.filter(other => other.id != id))
  expect @acme.buyer.put(@acme.path("/agreements/{id}"), json.encode(terms)).status() == 204
  @deals[at].terms = terms
}

fn Model.delete_agreement(edit self, edit rng: Rng) {
  if @deals.size == 1 { return }
  at = rng.below(@deals.size)
  id = @deals[at].id
  is_in_use = not @deals[at].claims.is_empty()
    or @credits.any(credit => credit.parts.any(part => part.agreement_id == id))
    or @deals.any(other => other.terms.excludes.has(id))

  status = @acme.buyer.delete(@acme.path("/agreements/{id}")).status()
  expect status == if is_in_use { 409 } else { 204 }
  if not is_in_use { _ = @deals.remove(at) }
}

fn Model.buy(edit self, edit rng: Rng) {
  day = pick(edit rng, days)
  items = List.filled_by(1 + rng.below(4), _ => Item {
    sku: pick(edit rng, skus),
    category: pick(edit rng, categories),
    amount: Money.units(if rng.below(2) == 0 { 5000 } else { rng.below(20_000) }),
  })

  body = @document(day, json.encode(items))
  @invoices.push(Invoice { id: added_id(@acme.enter("/invoices", body)), day, items })
}

fn Model.delete_invoice(edit self, edit rng: Rng) {
  id = rng.choice(@invoices)?.id else return
  is_in_use = @returns.any(one => one.invoice == id)
  expect @acme.clerk.delete(@acme.path("/invoices/{id}")).status()
    == if is_in_use { 409 } else { 204 }
  if not is_in_use { @invoices.retain(invoice => invoice.id != id) }
}

// The model doesn't keep a return's date, which may be in any later period or quarter.
fn Model.send_back(edit self, edit rng: Rng) {
  invoice = rng.choice(@invoices) else return
  kept = @lines().filter(line => line.invoice == invoice.id and line.cents > 0)
  parts = rng.sample(kept, 1 + rng.below(2)).map(line => Returned {
    line: line.number,
    amount: Money.units(pick(edit rng, [1, line.cents, 1 + rng.below(line.cents)])),
  })

  if parts.is_empty() { return }
  body = @document(pick(edit rng, days.filter(day => day >= invoice.day)), json.encode(parts))
  id = added_id(@acme.enter("/invoices/{invoice.id}/returns", body))
  @returns.push(Return { id, invoice: invoice.id, parts })
}

fn Model.delete_return(edit self, edit rng: Rng) {
  id = rng.choice(@returns)?.id else return
  expect @acme.clerk.delete(@acme.path("/returns/{id}")).status() == 204
  @returns.retain(one => one.id != id)
}

fn Model.has_taken_back_too_much(self) -> Bool { @deals.any(deal => @credited(deal.id) < 0) }

fn Model.receive(edit self, edit rng: Rng) {
  lines = @lines()
  parts = List.filled_by(1 + rng.below(2), _ => {
    deal = pick(edit rng, @deals)
    (credited, some_cents) = (@credited(deal.id), 1 + rng.below(500))
    choices = [some_cents, some_cents, -some_cents, -credited, @earned(deal, lines) - credited]
    cents = pick(edit rng, choices.filter(choice => choice != 0))
    Credited { agreement_id: deal.id, amount: Money.units(cents) }
  })

  body = @document(pick(edit rng, days), json.encode(parts))
  reply = @acme.enter("/credits", body)
  if Model { ..self, credits: @credits + [Credit { id: 0, parts }] }.has_taken_back_too_much() {
    expect reply.status() == 409
  } else {
    @credits.push(Credit { id: added_id(reply), parts })
  }
}

fn Model.delete_credit(edit self, edit rng: Rng) {
  id = rng.choice(@credits)?.id else return
  credits = @credits.filter(credit => credit.id != id)
  is_needed = Model { ..self, credits }.has_taken_back_too_much()
  expect @acme.clerk.delete(@acme.path("/credits/{id}")).status()
    == if is_needed { 409 } else { 204 }
  if not is_needed { @credits = credits }
}

fn Model.prepare(edit self, quarter: Int) {
  reply = @acme.prepare("2026-Q{quarter}")
  if quarter < @last_prepared {
    expect reply.text_at("code") == "quarter_passed"
    return
  }

  @last_prepared = quarter
  lines = @lines(quarter_ends[quarter - 1])
  var expected = List<Text>()
  for at in 0..@deals.size {
    cents = @earned(@deals[at], lines) - @deals[at].claimed()
    if cents == 0 { continue }
    expected.push("{@deals[at].id}: {Money.units(cents)}")
    @deals[at].claims.push(Claim { quarter, cents })
  }

  expect expected == List.filled_by(reply.int_at("claims.size"), at => {
    "{reply.int_at("claims.{at}.agreement_id")}: {reply.json_at("claims.{at}.amount")}"
  })
}

fn Model.amend(edit self, edit rng: Rng) {
  match rng.below(8) {
    0 => @correct(edit rng)
    1 => @delete_agreement(edit rng)
    2 => @buy(edit rng)
    3 => @delete_invoice(edit rng)
    4 => @send_back(edit rng)
    5 => @delete_return(edit rng)
    6 => @receive(edit rng)
    else => @delete_credit(edit rng)
  }
}

// ## What the server has to show

fn Model.compare(self) {
  lines = @lines()
  var unpaid = 0
  for deal in @deals {
    (earned, credited) = (@earned(deal, lines), @credited(deal.id))
    shown = @acme.get("/agreements/{deal.id}/statement")
    expect ["counted", "earned", "claimed", "credited"].map(name => shown.json_at(name))
      == [deal.terms.counted(lines), earned, deal.claimed(), credited].map(
        cents => "{Money.units(cents)}"
      )
    unpaid += max(earned - credited, 0)

    listed = @acme.get("/agreements/{deal.id}/lines")
    expect List.filled_by(
      listed.int_at("items.size"),
      at => listed.json_at("items.{at}.verdict") == `"earns"`,
    ) == lines.filter(line => deal.terms.covers(line)).map(line => @earns(deal, line, lines))
  }

  report = @acme.manager.get("/reports/unpaid")
  expect report.json_at("items.{@acme.supplier - 1}.unpaid") == "{Money.units(unpaid)}"
}

test "a year of agreements, purchases, returns, claims and credits agrees with a plain model" {
  set_time_limit(120s)
  var rng = random.new(each(0..24))
  with_server(() => {
    acme = Office.open()
    var models = [Model { acme }, Model { acme: acme.with_supplier("Bolt") }]
    for edit model in models { model.agree(edit rng) }
    for quarter in 1..=4 {
      for edit model in models {
        model.agree(edit rng)
        for _ in 0..5 { model.buy(edit rng) }
        for _ in 0..2 { model.send_back(edit rng) }
        model.receive(edit rng)
        model.prepare(quarter)
        model.compare()

        // The quarter is prepared again after some changes, or else an earlier one is refused.
        for _ in 0..6 { model.amend(edit rng) }
        model.prepare(if rng.below(4) == 0 { max(quarter - 1, 1) } else { quarter })
        model.compare()
      }
    }
  })
}
