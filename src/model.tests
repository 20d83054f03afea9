// Runs random histories on the server, and on a plain model that goes through the lines one by one
// in whole cents. The model is written from SPEC.md and NOTES.md, and calls none of the server's
// code.
import json { Json }
import keys
import random { Rng }
import time { Date }
import server/scenarios { Reply }
import ./money { Money }
import ./office { Office, added_id, with_server }

with scenarios, Keys, keys.KeyChecks = office.fake_keys()

const today: Str = "2027-03-01"

fn days_from_today(count: Int) -> Date {
  Date.parse(today)?.plus_days(count) else panic("that's a date")
}

// Few enough that purchases often fall on the edge of a period or a quarter.
const days: List<Text> = [
  "2025-12-31", "2026-01-01", "2026-02-14", "2026-03-31", "2026-04-01", "2026-06-30", "2026-07-01",
  "2026-12-31", "2027-02-28", "2027-03-01",
]

const quarter_ends: List<Text> = ["2026-03-31", "2026-06-30", "2026-09-30", "2026-12-31"]

// Any product may be in any category, and "B" and "D" are both.
const categories: List<Text> = ["A", "B", "C", "D"]
const skus: List<Text> = ["B", "D", "P", "Q", "R", "S"]

type Percent = Decimal(3)

data Goods is Json { categories: List<Text>, skus: List<Text> }
data Scope is Json { only: Goods?, except: Goods }
data Tier is Json { threshold: Money, percent: Percent }

data Terms is Json {
  name: Text = "Deal",
  starts_on: Text,
  ends_on: Text,
  basis: Text,
  tiers: List<Tier>,
  counts: Scope,
  earns: Scope,
  priority: Int,
  excludes: List<Int>,
  payment_days: Int,
}

data Claim is Json {
  id: Int,
  agreement_id: Int,
  quarter: Text,
  due_on: Date,
  counted: Money,
  earning: Money,
  earned: Money,
  claimed_before: Money,
  amount: Money,
}

data Deal { id: Int, terms: Terms, claims: List<Claim> = [] }
data Item is Json { sku: Text, category: Text, amount: Money }
data Invoice { id: Int, day: Text, items: List<Item> }
data Returned is Json { line: Int, amount: Money }
data Return { id: Int, invoice: Int, parts: List<Returned> }
data Credited is Json { agreement_id: Int, claim_id: Int?, amount: Money }
data Credit { id: Int, parts: List<Credited> }
data WriteOff is Json { id: Int, claim_id: Int, amount: Money }

// One supplier's records.
data Model {
  acme: Office,
  deals: List<Deal> = [],
  invoices: List<Invoice> = [],
  returns: List<Return> = [],
  credits: List<Credit> = [],
  write_offs: List<WriteOff> = [],
  documents: Int = 0,
  last_prepared: Int = 0,
}

// ## The rules

data Line { invoice: Int, number: Int, day: Text, item: Item, cents: Int }

// What was bought by `through`, less all of its returns.
fn Model.lines(self, through: Str = "9999-12-31") -> List<Line> {
  var lines = List<Line>()
  for invoice in @invoices.filter(invoice => invoice.day <= through) {
    returned = @returns.filter(one => one.invoice == invoice.id).flat_map(one => one.parts)
    for at, item in invoice.items {
      left = item.amount - returned.filter(part => part.line == at + 1).sum(part => part.amount)
      lines.push(Line {
        invoice: invoice.id,
        number: at + 1,
        day: invoice.day,
        item,
        cents: left.units,
      })
    }
  }

  lines
}

fn Goods.has(self, item: Item) -> Bool { @categories.has(item.category) or @skus.has(item.sku) }

fn Terms.covers(self, line: Line) -> Bool { @starts_on <= line.day <= @ends_on }

fn Terms.takes(self, scope: Scope, line: Line) -> Bool {
  is_wanted = scope.only.map(goods => goods.has(line.item)) else true
  @covers(line) and is_wanted and not scope.except.has(line.item)
}

fn Terms.counted(self, lines: [Line]) -> Int {
  lines.filter(line => @takes(@counts, line)).sum(line => line.cents)
}

type Verdict = earns | not_eligible | no_tier | lost_to(Int)
Verdict is Json

// In thousandths of a percent, as a numerator and a denominator. Each tier that's reached adds the
// step in its rate, on everything or on what's over it.
fn Terms.rate(self, lines: [Line]) -> (Int, Int) {
  counted = @counted(lines)
  var top = 0, on_excess = 0
  for tier in @tiers.filter(tier => tier.threshold.units <= counted) {
    on_excess += (tier.percent.units - top) * (counted - tier.threshold.units)
    top = tier.percent.units
  }

  if @basis == "everything" { return (top, 1) }
  if counted == 0 { (0, 1) } else { (on_excess, counted) }
}

fn Deal.is_ahead_of(self, other: Deal, lines: [Line]) -> Bool {
  (mine, theirs) = (@terms.rate(lines), other.terms.rate(lines))
  (@terms.priority, mine.0 * theirs.1, -@id) > (other.terms.priority, theirs.0 * mine.1, -other.id)
}

fn Model.verdict(self, deal: Deal, line: Line, lines: [Line]) -> Verdict {
  terms = deal.terms
  if not terms.takes(terms.earns, line) { return :not_eligible }
  if terms.counted(lines) < terms.tiers[0].threshold.units { return :no_tier }
  var ahead = @deals.filter(other => other.is_ahead_of(deal, lines))
  ahead.sort_with((one, other) => one.is_ahead_of(other, lines))
  for rival in ahead {
    clashes = rival.terms.excludes.has(deal.id) or terms.excludes.has(rival.id)
    if clashes and @verdict(rival, line, lines) == :earns { return :lost_to(rival.id) }
  }

  :earns
}

fn Model.earning(self, deal: Deal, lines: [Line]) -> Int {
  lines.filter(line => @verdict(deal, line, lines) == :earns).sum(line => line.cents)
}

fn Model.earned(self, deal: Deal, lines: [Line]) -> Int {
  (numerator, denominator) = deal.terms.rate(lines)
  (@earning(deal, lines) * numerator + 50_000 * denominator) / (100_000 * denominator)
}

fn Deal.claimed(self) -> Money { @claims.sum(one => one.amount) }

fn Model.credited(self, deal: Int) -> Int {
  parts = @credits.flat_map(credit => credit.parts)
  parts.filter(part => part.agreement_id == deal).sum(part => part.amount.units)
}

// The sum of an agreement's lines that name this claim, or that name none.
fn Model.naming(self, deal: Int, named: Int?) -> Money {
  parts = @credits.flat_map(credit => credit.parts)
  parts
    .filter(part => part.agreement_id == deal and part.claim_id == named)
    .sum(part => part.amount)
}

// ## What the office does

fn pick<T: Copy>(edit rng: Rng, choices: [T]) -> T { copy choices[rng.below(choices.size)] }

// These name few codes, so that the server has lines to add together.
fn random_goods(edit rng: Rng, most: Int) -> Goods {
  Goods {
    categories: rng.sample(categories, rng.below(most + 1)),
    skus: rng.sample(skus, rng.below(most + 1)),
  }
}

fn random_scope(edit rng: Rng) -> Scope {
  Scope {
    only: if rng.below(3) == 0 { random_goods(edit rng, 2) } else { none },
    except: random_goods(edit rng, rng.below(2)),
  }
}

fn random_terms(edit rng: Rng, others: [Deal]) -> Terms {
  first = rng.below(3) * 5000
  Terms {
    starts_on: pick(edit rng, days[..5]),
    ends_on: pick(edit rng, days[4..]),
    basis: pick(edit rng, ["everything", "excess"]),
    tiers: List.filled_by(1 + rng.below(3), at => Tier {
      threshold: Money.units(first + at * 25_000),
      percent: Percent.units(
        if rng.below(2) == 0 { 1000 * (1 + rng.below(9)) } else { 1 + rng.below(100_000) }
      ),
    }),
    counts: random_scope(edit rng),
    earns: random_scope(edit rng),
    priority: rng.below(3) - 1,
    excludes: others.filter(_ => rng.below(2) == 0).map(other => other.id),
    payment_days: pick(edit rng, [0, 1, 30, 365, rng.below(100)]),
  }
}

// Each supplier's documents have the same numbers as the other's.
fn Model.document(edit self, day: Str, lines: Str) -> Text {
  @documents += 1
  json.object().put("number", "{@documents}").put("date", day).raw("lines", lines).finish()
}

fn Model.agree(edit self, edit rng: Rng) {
  terms = random_terms(edit rng, @deals)
  @deals.push(Deal { id: @acme.agree(json.encode(terms)), terms })
}

fn Model.correct(edit self, edit rng: Rng) {
  at = rng.below(@deals.size)
  id = @deals[at].id
  terms = random_terms(edit rng, @deals.filter(other => other.id != id))
  expect @acme.buyer.put(@acme.path("/agreements/{id}"), json.encode(terms)).status() == 204
  @deals[at].terms = terms
}

fn Model.delete_agreement(edit self, edit rng: Rng) {
  if @deals.size == 1 { return }
  at = rng.below(@deals.size)
  id = @deals[at].id
  is_in_use = not @deals[at].claims.is_empty()
    or @credits.any(credit => credit.parts.any(part => part.agreement_id == id))
    or @deals.any(other => other.terms.excludes.has(id))

  status = @acme.buyer.delete(@acme.path("/agreements/{id}")).status()
  expect status == if is_in_use { 409 } else { 204 }
  if not is_in_use { _ = @deals.remove(at) }
}

fn Model.buy(edit self, edit rng: Rng) {
  day = pick(edit rng, days)
  items = List.filled_by(1 + rng.below(4), _ => Item {
    sku: pick(edit rng, skus),
    category: pick(edit rng, categories),
    amount: Money.units(if rng.below(2) == 0 { 5000 } else { rng.below(20_000) }),
  })

  body = @document(day, json.encode(items))
  @invoices.push(Invoice { id: added_id(@acme.enter("/invoices", body)), day, items })
}

fn Model.delete_invoice(edit self, edit rng: Rng) {
  id = rng.choice(@invoices)?.id else return
  is_in_use = @returns.any(one => one.invoice == id)
  expect @acme.clerk.delete(@acme.path("/invoices/{id}")).status()
    == if is_in_use { 409 } else { 204 }
  if not is_in_use { @invoices.retain(invoice => invoice.id != id) }
}

// The model doesn't keep a return's date, which may be in any later period or quarter.
fn Model.send_back(edit self, edit rng: Rng) {
  invoice = rng.choice(@invoices) else return
  kept = @lines().filter(line => line.invoice == invoice.id and line.cents > 0)
  parts = rng.sample(kept, 1 + rng.below(2)).map(line => Returned {
    line: line.number,
    amount: Money.units(pick(edit rng, [1, line.cents, 1 + rng.below(line.cents)])),
  })

  if parts.is_empty() { return }
  body = @document(pick(edit rng, days.filter(day => day >= invoice.day)), json.encode(parts))
  id = added_id(@acme.enter("/invoices/{invoice.id}/returns", body))
  @returns.push(Return { id, invoice: invoice.id, parts })
}

fn Model.delete_return(edit self, edit rng: Rng) {
  id = rng.choice(@returns)?.id else return
  expect @acme.clerk.delete(@acme.path("/returns/{id}")).status() == 204
  @returns.retain(one => one.id != id)
}

fn Model.has_taken_back_too_much(self) -> Bool {
  @deals.any(deal => @credited(deal.id) < 0 or deal.claims.any(one => @naming(deal.id, one.id) < 0))
}

fn Model.receive(edit self, edit rng: Rng) {
  lines = @lines()
  parts = List.filled_by(1 + rng.below(2), _ => {
    deal = pick(edit rng, @deals)
    (credited, some_cents) = (@credited(deal.id), 1 + rng.below(500))
    choices = [some_cents, some_cents, -some_cents, -credited, @earned(deal, lines) - credited]
    cents = pick(edit rng, choices.filter(choice => choice != 0))
    payable = deal.claims.filter(one => one.amount > 0).map(one => one.id)
    claim_id = if payable.is_empty() or rng.below(3) == 0 { none } else { pick(edit rng, payable) }
    Credited { agreement_id: deal.id, claim_id, amount: Money.units(cents) }
  })

  body = @document(pick(edit rng, days), json.encode(parts))
  reply = @acme.enter("/credits", body)
  if Model { ..self, credits: @credits + [Credit { id: 0, parts }] }.has_taken_back_too_much() {
    expect reply.status() == 409
  } else {
    @credits.push(Credit { id: added_id(reply), parts })
  }
}

fn Model.delete_credit(edit self, edit rng: Rng) {
  id = rng.choice(@credits)?.id else return
  credits = @credits.filter(credit => credit.id != id)
  is_needed = Model { ..self, credits }.has_taken_back_too_much()
  expect @acme.clerk.delete(@acme.path("/credits/{id}")).status()
    == if is_needed { 409 } else { 204 }
  if not is_needed { @credits = credits }
}

fn Model.write_off(edit self, edit rng: Rng) {
  deal = rng.choice(@deals.filter(one => not one.claims.is_empty())) else return
  at = rng.below(deal.claims.size)
  (claim_id, left) = (deal.claims[at].id, @settle(deal).0[at].outstanding.units)
  amount = Money.units(max(pick(edit rng, [left, left + 1, left / 2, left / 3]), 1))
  reply = @acme.write_off(claim_id, amount)
  if amount.units > left {
    expect reply.status() == 409
  } else {
    @write_offs.push(WriteOff { id: added_id(reply), claim_id, amount })
  }
}

fn Model.delete_write_off(edit self, edit rng: Rng) {
  id = rng.choice(@write_offs)?.id else return
  expect @acme.delete_write_off(id) == 204
  @write_offs.retain(one => one.id != id)
}

fn Model.would_claim_twice(self, chosen: [Int], lines: [Line]) -> Bool {
  owing =
    @deals.filter(deal => not chosen.has(deal.id) and @earned(deal, lines) < deal.claimed().units)
  @deals
    .filter(deal => chosen.has(deal.id) and @earned(deal, lines) > deal.claimed().units)
    .any(
      deal => owing.any(
        other => deal.terms.excludes.has(other.id) or other.terms.excludes.has(deal.id)
      )
    )
}

fn Model.prepare_some(edit self, edit rng: Rng, quarter: Int) {
  chosen = rng.sample(@deals.map(deal => deal.id), 1 + rng.below(@deals.size))
  @check_prepared(@acme.prepare_for("2026-Q{quarter}", chosen), quarter, chosen)
}

fn Model.prepare(edit self, quarter: Int) {
  @check_prepared(@acme.prepare("2026-Q{quarter}"), quarter, @deals.map(deal => deal.id))
}

fn Model.check_prepared(edit self, reply: Reply, quarter: Int, chosen: [Int]) {
  if quarter < @last_prepared {
    expect reply.text_at("code") == "quarter_passed"
    return
  }

  lines = @lines(quarter_ends[quarter - 1])
  if @would_claim_twice(chosen, lines) {
    expect reply.text_at("code") == "give_back_needed"
    return
  }

  @last_prepared = quarter
  var expected = List<Claim>()
  for at in 0..@deals.size {
    deal = @deals[at]
    earned = Money.units(@earned(deal, lines))
    if earned == deal.claimed() or not chosen.has(deal.id) { continue }
    due = Claim {
      id: reply.int_at("claims.{expected.size}.id"),
      agreement_id: deal.id,
      quarter: "2026-Q{quarter}",
      due_on: days_from_today(deal.terms.payment_days),
      counted: Money.units(deal.terms.counted(lines)),
      earning: Money.units(@earning(deal, lines)),
      earned,
      claimed_before: deal.claimed(),
      amount: earned - deal.claimed(),
    }

    expected.push(due)
    @deals[at].claims.push(due)
  }

  expect shown<List<Claim>>(reply, "claims") == expected
  expect shown<Money>(reply, "total") == expected.sum(due => due.amount)
}

fn Model.amend(edit self, edit rng: Rng) {
  match rng.below(10) {
    0 => @correct(edit rng)
    1 => @delete_agreement(edit rng)
    2 => @buy(edit rng)
    3 => @delete_invoice(edit rng)
    4 => @send_back(edit rng)
    5 => @delete_return(edit rng)
    6 => @receive(edit rng)
    7 => @write_off(edit rng)
    8 => @delete_write_off(edit rng)
    else => @delete_credit(edit rng)
  }
}

// ## What the server has to show

// A record only reads the fields that it has, so one reply can be read as several.
fn shown<T: Json + Owned>(reply: Reply, path: Str) -> T { json.decode<T>(reply.json_at(path)) }

data NextTier is Json { threshold: Money, percent: Percent, distance: Money }
data Progress is Json { counted: Money, tier: Tier?, next_tier: NextTier? }

fn Terms.progress(self, lines: [Line]) -> Progress {
  var progress = Progress { counted: Money.units(@counted(lines)), tier: none, next_tier: none }
  for tier in @tiers {
    distance = tier.threshold - progress.counted
    if distance > 0 {
      progress.next_tier = NextTier { threshold: tier.threshold, percent: tier.percent, distance }
      break
    }

    progress.tier = tier
  }

  progress
}

data Balance is Json {
  earned: Money,
  claimed: Money,
  credited: Money,
  written_off: Money,
  unclaimed: Money,
  unpaid: Money,
  overpaid: Money,
}

fn Model.balance(self, deal: Deal) -> Balance {
  (earned, credited) = (Money.units(@earned(deal, @lines())), Money.units(@credited(deal.id)))
  written_off = @settle(deal).0.sum(settled => settled.written_off)
  Balance {
    earned,
    claimed: deal.claimed(),
    credited,
    written_off,
    unclaimed: earned - deal.claimed(),
    unpaid: if earned > credited + written_off { earned - credited - written_off } else { 0 },
    overpaid: if earned < credited { credited - earned } else { 0 },
  }
}

data Settlement is Json {
  withdrawn: Money = 0,
  credited: Money = 0,
  written_off: Money = 0,
  outstanding: Money,
}

fn Settlement.pay(edit self, amount: Money) {
  @credited += amount
  @outstanding -= amount
}

// Returns each claim's settlement, and the credit that's left over.
fn Model.settle(self, deal: Deal) -> (List<Settlement>, Money) {
  var settlements = deal.claims.map(one => Settlement { outstanding: max(one.amount, 0) })
  for negative in deal.claims.filter(one => one.amount < 0) {
    var left = -negative.amount
    for edit oldest in settlements {
      part = min(left, oldest.outstanding)
      oldest.withdrawn += part
      oldest.outstanding -= part
      left -= part
    }
  }

  var pool = @naming(deal.id, none)
  for at, one in deal.claims {
    named = @naming(deal.id, one.id)
    part = min(named, settlements[at].outstanding)
    settlements[at].pay(part)
    pool += named - part
  }

  for at in reverse 0..settlements.size {
    if pool >= 0 { break }
    part = min(-pool, settlements[at].credited)
    settlements[at].pay(-part)
    pool += part
  }

  for entered in @write_offs {
    at = deal.claims.find_where(one => one.id == entered.claim_id) else continue
    part = min(entered.amount, settlements[at].outstanding)
    settlements[at].written_off += part
    settlements[at].outstanding -= part
  }

  for edit oldest in settlements {
    part = min(pool, oldest.outstanding)
    oldest.pay(part)
    pool -= part
  }

  for edit oldest in settlements {
    part = min(pool, oldest.written_off)
    oldest.written_off -= part
    oldest.credited += part
    pool -= part
  }

  (settlements, pool)
}

fn Model.compare_statement(self, deal: Deal) {
  (reply, balance) = (@acme.get("/agreements/{deal.id}/statement"), @balance(deal))
  expect json.decode<Progress>(reply.body) == deal.terms.progress(@lines())
  expect shown<Money>(reply, "earning").units == @earning(deal, @lines())
  expect json.decode<Balance>(reply.body) == balance
  expect shown<List<Claim>>(reply, "claims") == deal.claims
  expect (shown<List<Settlement>>(reply, "claims"), shown<Money>(reply, "unmatched_credit"))
    == @settle(deal)
}

data DecidedLine is Json {
  invoice_id: Int,
  line: Int,
  date: Text,
  sku: Text,
  category: Text,
  net: Money,
  counts: Bool,
  verdict: Verdict,
}

fn Model.compare_lines(self, deal: Deal, through: Str?) {
  lines = @lines(through else "9999-12-31")
  expected = lines.filter(line => deal.terms.covers(line)).map(line => DecidedLine {
    invoice_id: line.invoice,
    line: line.number,
    date: line.day,
    sku: line.item.sku,
    category: line.item.category,
    net: Money.units(line.cents),
    counts: deal.terms.takes(deal.terms.counts, line),
    verdict: @verdict(deal, line, lines),
  })

  reply = @acme.get("/agreements/{deal.id}/lines?through={through else ""}")
  expect shown<List<DecidedLine>>(reply, "items") == expected
}

data Listed is Json { agreement_id: Int }

fn Model.compare_reports(self) {
  page = "items.{@acme.supplier - 1}"
  debts = @acme.manager.get("/reports/unpaid")
  unsettled = @deals.filter(deal => {
    balance = @balance(deal)
    balance.earned != balance.claimed or balance.claimed != balance.credited + balance.written_off
  })

  expect shown<List<Listed>>(debts, "{page}.agreements") == listed(unsettled)
  expect shown<List<Balance>>(debts, "{page}.agreements") == unsettled.map(deal => @balance(deal))
  expect shown<Money>(debts, "{page}.unpaid") == @deals.sum(deal => @balance(deal).unpaid)
  expect shown<Money>(debts, "{page}.overpaid") == @deals.sum(deal => @balance(deal).overpaid)
  expect shown<Money>(debts, "{page}.written_off") == @deals.sum(deal => @balance(deal).written_off)

  targets = @acme.manager.get("/reports/tiers")
  running = @deals.filter(deal => deal.terms.ends_on >= today)
  expect shown<List<Listed>>(targets, "{page}.agreements") == listed(running)
  expect shown<List<Progress>>(targets, "{page}.agreements")
    == running.map(deal => deal.terms.progress(@lines()))
}

fn listed(deals: [Deal]) -> List<Listed> { deals.map(deal => Listed { agreement_id: deal.id }) }

data OpenClaim is Json {
  claim_id: Int,
  agreement_id: Int,
  quarter: Text,
  due_on: Date,
  outstanding: Money,
  days_overdue: Int,
}

fn Model.compare_ageing(self, on: Date) {
  var expected = List<OpenClaim>()
  for deal in @deals {
    for at, settled in @settle(deal).0 {
      if settled.outstanding == 0 { continue }
      one = deal.claims[at]
      expected.push(OpenClaim {
        claim_id: one.id,
        agreement_id: deal.id,
        quarter: one.quarter,
        due_on: one.due_on,
        outstanding: settled.outstanding,
        days_overdue: if on <= one.due_on { 0 } else { on.day_number() - one.due_on.day_number() },
      })
    }
  }

  (reply, page) = (@acme.manager.get("/reports/ageing?on={on}"), "items.{@acme.supplier - 1}")
  expect shown<List<OpenClaim>>(reply, "{page}.claims")
    == expected.sorted_by(one => one.claim_id).sorted_by(one => one.due_on)

  for (column, first, last) in [
    ("outstanding", 0, 9999),
    ("not_due", 0, 0),
    ("days_1_30", 1, 30),
    ("days_31_60", 31, 60),
    ("days_61_90", 61, 90),
    ("over_90", 91, 9999),
  ] {
    expect shown<Money>(reply, "{page}.{column}")
      == expected.filter(one => first <= one.days_overdue <= last).sum(one => one.outstanding)
  }
}

fn Model.compare(self, edit rng: Rng) {
  for deal in @deals {
    @compare_statement(deal)
    @compare_lines(deal, none)
  }

  @compare_lines(pick(edit rng, @deals), pick(edit rng, days))
  @compare_reports()
  @compare_ageing(days_from_today(pick(edit rng, [-400, 0, 1, 31, 61, 91, rng.below(200)])))
  expect shown<List<WriteOff>>(@acme.get("/write-offs"), "items") == @write_offs
}

test "a year of agreements, purchases, returns, claims and credits agrees with a plain model" {
  set_time_limit(120s)
  var rng = random.new(each(0..24))
  with_server(() => {
    acme = Office.open()
    var models = [Model { acme }, Model { acme: acme.with_supplier("Bolt") }]
    for edit model in models { model.agree(edit rng) }
    for quarter in 1..=4 {
      for edit model in models {
        model.agree(edit rng)
        for _ in 0..5 { model.buy(edit rng) }
        for _ in 0..2 { model.send_back(edit rng) }
        model.receive(edit rng)
        model.prepare_some(edit rng, quarter)
        if rng.below(2) == 0 { model.prepare(quarter) }
        for _ in 0..2 {
          model.write_off(edit rng)
          model.receive(edit rng)
        }

        model.compare(edit rng)

        // The quarter is prepared again after some changes, or else an earlier one is refused.
        for _ in 0..8 { model.amend(edit rng) }
        model.prepare_some(edit rng, quarter)
        model.prepare(if rng.below(4) == 0 { max(quarter - 1, 1) } else { quarter })
        model.compare(edit rng)
      }
    }
  })
}
