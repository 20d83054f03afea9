// Tests of codes and document numbers that were pasted with characters that a clerk can't see.
import keys
import server/db { Schema }
import server/scenarios { Reply, TestClient }
import server/test_db
import ./database
import ./main
import ./office { Office, agreement, invoice, with_server }
import ./terms

with scenarios, Keys, keys.KeyChecks = office.fake_keys()

fn is_refused(reply: Reply, field: Str, character: Str) -> Bool {
  reply.status() == 400
    and reply.text_at("field") == field
    and reply.text_at("error").contains(character)
}

fn enter_numbered(acme: Office, number: Str) -> Reply {
  acme.enter("/invoices", invoice(number, "2026-02-10", [("pumps", 6000)]))
}

test "an invoice can't be entered again under a number that only looks the same" {
  with_server(() => {
    acme = Office.open()
    for number in ["INV-7", "INV 8", "FACTURE-É/9", "請求-10"] {
      expect enter_numbered(acme, number).status() == 201
    }

    for (number, character) in [
      ("INV\u{2011}7", "U+2011"),
      ("INV\u{2212}7", "U+2212"),
      ("INV-7\u{200b}", "U+200B"),
      ("INV-7\u{fe0f}", "U+FE0F"),
      ("INV\u{a0}8", "U+00A0"),
      ("INV\t8", "U+0009"),
      ("INV  8", "U+0020"),
    ] {
      expect is_refused(enter_numbered(acme, number), "number", character)
    }

    expect enter_numbered(acme, "inv-7\u{a0}").status() == 409
    expect acme.get("/invoices").int_at("items.size") == 4
  })
}

test "a category can't escape an exception by an invisible character" {
  with_server(() => {
    acme = Office.open()
    lines = `
      [{"sku":"p","category":"pumps","amount":500},
       {"sku":"f","category":"freight\u200b","amount":1000}]
      `

    body = json.object().put("number", "a").put("date", "2026-02-10").raw("lines", lines).finish()
    expect is_refused(acme.enter("/invoices", body), "lines[1].category", "U+200B")
    expect test_db.rows("select from invoice union all select from invoice_line").is_empty()

    terms = agreement(earns: `{"except":{"categories":["freight\u200b"]}}`)
    entered = acme.buyer.post(acme.path("/agreements"), terms)
    expect is_refused(entered, "earns.except.categories[0]", "U+200B")
  })
}

test "what was saved with such characters still opens, is found and earns as it did" {
  // It's one statement, since the database checks its rules after each.
  inserts: [Sql; 1] = [
    `
      do $$ begin
        insert into supplier (code, name, invoiced) values (U&'OLD\00A0CO', 'Old', 1500);
        insert into agreement (supplier_id, terms) values (1, '{
          "name": "Flat", "starts_on": "2026-01-01", "ends_on": "2026-12-31", "basis": "everything",
          "tiers": [{"threshold": 0, "percent": 2}], "priority": 0, "excludes": [],
          "counts": {}, "earns": {"except": {"categories": ["FREIGHT\u200b"]}}}');
        insert into invoice (supplier_id, number, date, total)
          values (1, U&'INV\20117', '2026-02-10', 1500);
        insert into invoice_line
          values (1, 1, 1, 'F  1', U&'FREIGHT\200B', 1000), (1, 1, 2, 'P', 'PUMPS', 500);
        insert into goods_return (supplier_id, invoice_id, number, date)
          values (1, 1, U&'R\22121', '2026-03-01');
        insert into return_line values (1, 1, 1, 1, 100);
        update invoice_line set returned = 100 where line = 1;
        insert into credit (supplier_id, number, date) values (1, U&'C\00091', '2026-04-01');
        insert into credit_line values (1, 1, 1, 1, 4);
      end $$
      `,
  ]

  test_db.run(main.main, database.Migrations.steps, inserts: inserts, () => {
    acme = Office { ..Office.open(), supplier: 1 }
    expect acme.get("/agreements/1").text_at("terms.earns.except.categories.0") == "FREIGHT\u{200b}"
    expect acme.get("/invoices/1").text_at("number") == "INV\u{2011}7"
    expect acme.get("/invoices/1").text_at("lines.0.category") == "FREIGHT\u{200b}"
    expect acme.get("/invoices?number=inv%E2%80%917").int_at("items.0.id") == 1
    expect acme.get("/returns/1").text_at("number") == "R\u{2212}1"
    expect acme.get("/credits/1").text_at("number") == "C\t1"
    expect acme.get("/agreements/1/lines").text_at("items.0.verdict") == "not_eligible"
    expect acme.manager.get("/reports/unpaid").json_at("items.0.unpaid") == "6.00"
    expect acme.manager.get("/reports/tiers").text_at("items.0.supplier.code") == "OLD\u{a0}CO"
    expect acme.prepare("2026-Q1").json_at("total") == "10.00"
    _ = acme.send_back(1, "r-2", "2026-03-01", [(1, 100)])
  })
}

// This goes by Unicode's lists of characters, and not by the tests that the server makes.
fn refused_characters() -> Set<Int> {
  var refused = Set.of([0x2212])
  for property in ["Cc", "Cf", "Default_Ignorable_Code_Point", "White_Space", "Pd"] {
    ranges = unicode.property_ranges(property) else panic("that's a property")
    for range in ranges.chunks(2) {
      for point in range[0]..=range[1] { _ = refused.add(point) }
    }
  }

  refused.retain(point => point != 0x20 and point != 0x2d)
  refused
}

// Returns the code that would be saved, or else the refusal.
fn outcome(typed: Str) -> Text {
  new = json.decode<NewCode>(json.quote(typed))
  code = new.checked("code") catch e { return e.public_message() }
  "{code}"
}

test "any character is refused in a code just if it's invisible, an odd space or an odd dash" {
  set_time_limit(120s)
  refused = refused_characters()
  for point in 0..0x11_0000 {
    character = Char.of(u32(point)) else continue
    for typed in ["a{character}b", "{character}a{character}"] {
      is_trimmed = typed.starts_with("{character}a") and character.is_space()
      if refused.has(point) and not is_trimmed {
        expect outcome(typed).contains("U+{point.hex(4).upper_ascii()}")
      } else {
        // It's spelled as it always was, and putting it in capitals has brought in nothing odd.
        saved = outcome(typed)
        expect saved == "{terms.code(typed)}" and not saved.contains("  ")
        expect not saved.char_list().any(each => refused.has(Int(each)))
      }
    }
  }
}

// Each code in `body` is the name of its own field, between < and >.
data Write { caller: TestClient, method: Text, path: Text, body: Text }

fn every_write_with_codes(acme: Office) -> List<Write> {
  (agreed, bought) = (acme.agree(agreement()), acme.buy("a", "2026-02-10", [("pumps", 5)]))
  scope = `
    {"only": {"categories": ["<*.only.categories[0]>"], "skus": ["p", "<*.only.skus[1]>"]},
     "except": {"categories": ["c", "<*.except.categories[1]>"], "skus": ["<*.except.skus[0]>"]}}
    `

  terms = agreement(counts: scope.replace("*", "counts"), earns: scope.replace("*", "earns"))
  goods = `
    {"number": "<number>", "date": "2026-02-10", "lines": [
      {"sku": "<lines[0].sku>", "category": "<lines[0].category>", "amount": 1},
      {"sku": "<lines[1].sku>", "category": "<lines[1].category>", "amount": 1}]}
    `

  returned = office.goods_return("<number>", "2026-03-01", [(1, 1)])
  [
    Write {
      caller: acme.buyer,
      method: "POST",
      path: "/suppliers",
      body: `{"code":"<code>","name":"N"}`,
    },
    Write { caller: acme.buyer, method: "POST", path: acme.path("/agreements"), body: terms },
    Write {
      caller: acme.buyer,
      method: "PUT",
      path: acme.path("/agreements/{agreed}"),
      body: terms,
    },
    Write { caller: acme.clerk, method: "POST", path: acme.path("/invoices"), body: goods },
    Write {
      caller: acme.clerk,
      method: "POST",
      path: acme.path("/invoices/{bought}/returns"),
      body: returned,
    },
    Write {
      caller: acme.clerk,
      method: "POST",
      path: acme.path("/credits"),
      body: office.credit("<number>", [(agreed, none, 1)]),
    },
  ]
}

fn Write.send(self, body: Str) -> Reply { @caller.call(@method, @path, body) }

fn all_saved(acme: Office) -> List<Text> {
  paths: List<Text> = ["/agreements", "/invoices", "/invoices/1/returns", "/credits"]
  paths.map(path => acme.get(path).body) + [acme.manager.get("/suppliers").body]
}

// The test above tries every character in one code, and this tries each kind in every field.
test "wherever a new code has an odd character, it's refused by name and nothing is saved" {
  odd_codes: List<(Text, Text)> = [
    ("a\u{0}b", "U+0000"),  // Postgres can't store this.
    ("\u{feff}a", "U+FEFF"),
    ("a\u{e0001} ", "U+E0001"),
    ("a\u{2000}b", "U+2000"),  // Normalizing would make this U+2002.
    (" a  b", "U+0020"),
    ("a\u{2013}b", "U+2013"),
    ("x".repeat(64) + "\u{ad}", "U+00AD"),  // This doesn't look too long.
  ]

  with_server(() => {
    acme = Office.open()
    for write in every_write_with_codes(acme) {
      before = all_saved(acme)
      for field in write.body.split('<').list()[1..].map(rest => Text(rest.cut('>').0)) {
        for (code, character) in odd_codes {
          body = write.body.replace("\"<{field}>\"", json.quote(code))
          expect is_refused(write.send(body), field, character)
        }
      }

      expect all_saved(acme) == before
      expect write.send(write.body).status() == if write.method == "PUT" { 204 } else { 201 }
    }
  })
}

test "a name may have what a code can't" {
  with_server(() => {
    acme = Office.open()
    name = `A\u2013Z  Co\u200b`
    supplier = `{"code":"az","name":"*"}`.replace("*", name)
    expect acme.buyer.post("/suppliers", supplier).status() == 201
    _ = acme.agree(agreement().replace("Deal", name))
  })
}
