// What the scenes share: a server beside an empty database, and an office of people who call it.
// A scene's clock starts on 2027-03-01.
import json
import keys { FakeKeys }
import sql
import server/db { Schema }
import server/scenarios { Reply, TestClient, as_user }
import server/test_db
import ./database
import ./main
import ./money { Money }

const admin_token: Str = "the admin's token for tests"

// The test database accepts any client, so its password is empty.
pub fn fake_keys() -> FakeKeys {
  FakeKeys.with_keys([("DATABASE_URL", "".bytes), ("ADMIN_TOKEN", admin_token.bytes)])
}

// For a scene that begins on an older database, these count the migrations before the one named.
pub const before_invoice_adds_up = 14
pub const before_add_claim_payment_days = 19

pub fn with_server(scene: fn()) { test_db.run(main.main, database.Migrations.steps, scene) }

fn with_token(name: Str, token: Str) -> TestClient {
  as_user(name).with_header("authorization", "Bearer {token}")
}

pub fn admin() -> TestClient { with_token("admin", admin_token) }

pub fn added_id(reply: Reply) -> Int {
  expect reply.status() == 201
  reply.int_at("id")
}

// Some members of the object at `path`, with spaces between them.
pub fn figures(reply: Reply, path: Str, names: [Str]) -> Text {
  names.map(name => reply.json_at("{path}{name}")).join(" ")
}

pub fn hire(name: Str, role: Str) -> TestClient {
  id = added_id(
    admin().post("/accounts", json.object().put("name", name).put("role", role).finish())
  )
  with_token(name, admin().post("/accounts/{id}/token", "").text_at("token"))
}

// The office's people, and the supplier that they're dealing with.
pub data Office { buyer: TestClient, clerk: TestClient, manager: TestClient, supplier: Int }

fn add_supplier(buyer: TestClient, name: Str) -> Int {
  added_id(buyer.post("/suppliers", json.object().put("code", name).put("name", name).finish()))
}

pub fn Office.open() -> Office {
  buyer = hire("bea", "buyer")
  supplier = add_supplier(buyer, "Acme")
  Office { buyer, clerk: hire("cal", "clerk"), manager: hire("meg", "manager"), supplier }
}

pub fn Office.with_supplier(self, name: Str) -> Office {
  Office { ..self, supplier: add_supplier(@buyer, name) }
}

pub fn Office.path(self, rest: Str) -> Text { "/suppliers/{@supplier}{rest}" }

pub fn Office.get(self, rest: Str) -> Reply { @manager.get(@path(rest)) }

pub fn Office.statement(self, agreed: Int) -> Reply { @get("/agreements/{agreed}/statement") }

// Unless it's told otherwise, 2% on everything in the year, once that reaches 1,000. `tiers`, the
// scopes and `payment_days` are JSON, so that a test can send what's malformed.
pub fn agreement(
  year: Int = 2026,
  basis: Str = "everything",
  threshold: Int = 1000,
  percent: Int = 2,
  tiers: Str? = none,  // in place of the one tier that `threshold` and `percent` make
  counts: Str = `{}`,
  earns: Str = `{}`,
  priority: Int = 0,
  excludes: [Int] = [],
  payment_days: Str? = none,
) -> Text {
  one_tier = "[{json.object().put("threshold", threshold).put("percent", percent).finish()}]"
  terms = json.object()
    .put("name", "Deal for {year}")
    .put("starts_on", "{year}-01-01")
    .put("ends_on", "{year}-12-31")
    .put("basis", basis)
    .raw("tiers", tiers else one_tier)
    .raw("counts", counts)
    .raw("earns", earns)
    .put("priority", priority)
    .put("excludes", excludes)

  days = payment_days else return terms.finish()
  terms.raw("payment_days", days).finish()
}

// An agreement that pays from the first cent.
pub fn flat(
  percent: Int,
  excludes: [Int] = [],
  priority: Int = 0,
  earns: Str = `{}`,
  payment_days: Str? = none,
) -> Text {
  agreement(
    threshold: 0,
    percent: percent,
    earns: earns,
    priority: priority,
    excludes: excludes,
    payment_days: payment_days,
  )
}

// A scope of one category.
pub fn only(category: Str) -> Text {
  `{"only":{"categories":[*]}}`.replace("*", json.quote(category))
}

pub fn Office.agree(self, terms: Str) -> Int { added_id(@buyer.post(@path("/agreements"), terms)) }

// Sends a document as the clerk.
pub fn Office.enter(self, rest: Str, body: Str) -> Reply { @clerk.post(@path(rest), body) }

fn document(number: Str, date: Str, lines: [Text]) -> Text {
  json.object().put("number", number).put("date", date).raw("lines", "[{lines.join(",")}]").finish()
}

// Each line is a category and an amount. Its product is the category's name, with "-1" after it.
pub fn invoice(number: Str, date: Str, lines: [(Str, Money)]) -> Text {
  document(number, date, lines.map(((category, amount)) => {
    json.object()
      .put("sku", "{category}-1")
      .put("category", category)
      .put("amount", amount)
      .finish()
  }))
}

pub fn Office.buy(self, number: Str, date: Str, lines: [(Str, Money)]) -> Int {
  added_id(@enter("/invoices", invoice(number, date, lines)))
}

// Each line is the number of an invoice's line, and an amount.
pub fn goods_return(number: Str, date: Str, lines: [(Int, Money)]) -> Text {
  items =
    lines.map(((line, amount)) => json.object().put("line", line).put("amount", amount).finish())
  document(number, date, items)
}

pub fn Office.send_back(self, bought: Int, number: Str, date: Str, lines: [(Int, Money)]) -> Int {
  added_id(@enter("/invoices/{bought}/returns", goods_return(number, date, lines)))
}

pub fn Office.prepare(self, quarter: Str) -> Reply {
  @buyer.post(@path("/claims"), json.object().put("quarter", quarter).finish())
}

pub fn choice(quarter: Str, ids: [Int]) -> Text {
  json.object().put("quarter", quarter).put("agreement_ids", ids).finish()
}

pub fn Office.prepare_for(self, quarter: Str, ids: [Int]) -> Reply {
  @buyer.post(@path("/claims"), choice(quarter, ids))
}

// Each claim's agreement and amount.
pub fn amounts(prepared: Reply) -> List<(Int, Text)> {
  List.filled_by(prepared.int_at("claims.size"), at => {
    (prepared.int_at("claims.{at}.agreement_id"), prepared.json_at("claims.{at}.amount"))
  })
}

// Each line is an agreement's id, the id of the claim that it names if any, and an amount.
pub fn credit(number: Str, lines: [(Int, Int?, Money)]) -> Text {
  document(number, "2027-02-01", lines.map(((id, named, amount)) => {
    line = json.object().put("agreement_id", id).put("amount", amount)
    claim_id = named else return line.finish()
    line.put("claim_id", claim_id).finish()
  }))
}

// Enters a credit that names no claim.
pub fn Office.receive(self, number: Str, lines: [(Int, Money)]) -> Int {
  added_id(@enter("/credits", credit(number, lines.map(((id, amount)) => (id, none, amount)))))
}

// A supplier with a flat 2%, on which we've claimed 200.00 for Q1 and then 400.00 for Q2. Its
// numbers are the ids of the agreement, the two claims, and the invoice that earned the second.
pub data Claimed { acme: Office, agreed: Int, q1: Int, q2: Int, second_invoice: Int }

pub fn Office.claim_twice(self) -> Claimed {
  agreed = @agree(flat(2))
  _ = @buy("a", "2026-02-10", [("pumps", 10_000)])
  second_invoice = @buy("b", "2026-05-10", [("pumps", 20_000)])
  q1 = @prepare("2026-Q1").int_at("claims.0.id")
  q2 = @prepare("2026-Q2").int_at("claims.0.id")
  Claimed { acme: self, agreed, q1, q2, second_invoice }
}

pub fn Claimed.credit(self, number: Str, amount: Money, names: Int? = none) -> Reply {
  @acme.enter("/credits", credit(number, [(@agreed, names, amount)]))
}

pub fn Claimed.receive(self, number: Str, amount: Money, names: Int? = none) -> Int {
  added_id(@credit(number, amount, names))
}

pub fn Claimed.delete_credit(self, id: Int) -> Int {
  @acme.clerk.delete(@acme.path("/credits/{id}")).status()
}

pub fn write_off(claim_id: Int, amount: Money, reason: Str = "Paid short") -> Text {
  json.object().put("claim_id", claim_id).put("amount", amount).put("reason", reason).finish()
}

pub fn Office.write_off(self, claim_id: Int, amount: Money) -> Reply {
  @manager.post(@path("/write-offs"), write_off(claim_id, amount))
}

pub fn Office.delete_write_off(self, id: Int) -> Int {
  @manager.delete(@path("/write-offs/{id}")).status()
}

pub fn Claimed.statement(self) -> Reply { @acme.statement(@agreed) }

// What Q1 and then Q2 have withdrawn, credited, written off and outstanding, as in
// "(0 50 0 150) (0 400 0 0)".
pub fn Claimed.parts(self) -> Text {
  shown = @statement()
  names: List<Str> = ["withdrawn", "credited", "written_off", "outstanding"]
  [0, 1].map(at => "({figures(shown, "claims.{at}.", names)})").join(" ").replace(".00", "")
}

// The volume deal earns 200.00 in Q1 and 500.00 in Q2, and the pump deal 100.00 and 50.00.
pub data Deals { acme: Office, volume: Int, pumps: Int, second_invoice: Int }

pub fn Office.two_deals(self) -> Deals {
  (volume, pumps) = (@agree(flat(2)), @agree(flat(1, earns: only("pumps"))))
  _ = @buy("a", "2026-02-10", [("pumps", 10_000)])
  second_invoice = @buy("b", "2026-05-10", [("valves", 20_000), ("pumps", 5000)])
  Deals { acme: self, volume, pumps, second_invoice }
}

// Sends a write straight to the database, as a faulty route or another program might.
pub fn database_refuses(statement: sql.Statement) -> Bool {
  with db.Pool = db.new_pool(), db.Db = test_db.of_scene() {
    db.transaction(tx => tx.execute(statement)) catch _ { return true }
  }

  false
}
