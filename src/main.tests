// Scenes about the server as a whole. Those about one kind of record are beside its module.
import json
import sql
import server/access_test { Customer }
import server/db { Schema }
import server/request_search
import server/scenarios { anonymous, as_user }
import server/test_db
import ./money { Money }
import ./office { Office, admin, agreement, hire, invoice, with_server }

with scenarios, Keys, KeyChecks = office.fake_keys()

test "only an admin hands out tokens, and a replaced or revoked one stops working" {
  with_server(() => {
    ann = hire("ann", "manager")
    expect ann.get("/suppliers").status() == 200 and anonymous().get("/suppliers").status() == 401
    expect ann.post("/accounts/2/token", "").status() == 403
    expect admin().post("/accounts/2/token", "").status() == 201
    expect ann.get("/suppliers").status() == 401

    bo = hire("bo", "clerk")
    expect admin().get("/accounts").json_at("items.2") == `{"id":3,"name":"bo","role":"clerk"}`
    expect admin().delete("/accounts/3/token").status() == 204
    expect bo.get("/suppliers").status() == 401
  })
}

test "the first admin's token is a setting, so no request can replace or revoke it" {
  with_server(() => {
    expect admin().delete("/accounts/1/token").status() == 409
    expect admin().post("/accounts/1/token", "").text_at("code") == "token_is_a_setting"
  })
}

test "no stored token signs in as the first admin, even one that an older build handed out" {
  inserts: [Sql; 1] = [
    """
      insert into account (name, role) values ('second', 'admin');
      update account set token_hash = sha256(convert_to(name, 'utf8'))
      """,
  ]

  older = database.Migrations.steps[..office.before_invoice_adds_up]
  test_db.run(main, older, inserts: inserts, () => {
    for (token, status) in [("admin", 401), ("second", 200)] {
      caller = as_user(token).with_header("authorization", "Bearer {token}")
      expect caller.get("/accounts").status() == status
    }

    expect office.database_refuses("update account set token_hash = 'x' where id = 1")
  })
}

test "every role can read a supplier's records, and so can an admin" {
  with_server(() => {
    acme = Office.open()
    id = acme.agree(agreement())
    bought = acme.buy("a", "2026-02-01", [("pumps", 1500)])
    returned = acme.send_back(bought, "r", "2026-04-01", [(1, 100)])
    credited = acme.receive("c", [(id, 10)])
    claimed = acme.prepare("2026-Q1").int_at("claims.0.id")
    written_off = office.added_id(acme.write_off(claimed, 1))
    records: List<Text> = [
      "/agreements",
      "/agreements/{id}",
      "/agreements/{id}/statement",
      "/agreements/{id}/lines",
      "/invoices",
      "/invoices/{bought}",
      "/invoices/{bought}/returns",
      "/returns/{returned}",
      "/credits",
      "/credits/{credited}",
      "/claims",
      "/write-offs",
      "/write-offs/{written_off}",
    ]

    for record in records {
      for reader in [acme.buyer, acme.clerk, admin()] {
        shown = reader.get(acme.path(record))
        expect shown.status() == 200 and shown.body == acme.get(record).body
      }
    }
  })
}

// Sends each kind of document, for the tests below to copy and vary.
fn set_up_office(name: Str) -> Customer {
  (buyer, clerk) = (hire("{name} buyer", "buyer"), hire("{name} clerk", "clerk"))
  manager = hire("{name} manager", "manager")
  acme = Office { buyer, clerk, manager, supplier: 0 }.with_supplier(name)
  id = acme.agree(agreement())
  spare = acme.agree(agreement(basis: "excess", excludes: [id]))
  _ = buyer.put(acme.path("/agreements/{spare}"), agreement(2025))
  bought = acme.buy("a", "2026-02-01", [("pumps", 1500)])
  _ = acme.buy("b", "2026-02-01", [("pumps", 1)])
  claimed = acme.prepare("2026-Q1").int_at("claims.0.id")
  _ = acme.send_back(bought, "r", "2026-04-01", [(1, 100)])
  _ = acme.receive("c", [(id, 10)])
  _ = acme.enter("/credits", office.credit("d", [(id, claimed, 5)]))
  _ = acme.write_off(claimed, 1)

  Customer {
    people: [buyer, clerk, manager],
    staff: [admin()],
    staff_only: ["/accounts/*"],
    refused: [
      (buyer, "GET /reports/*"),
      (clerk, "GET /reports/*"),
      (admin(), "GET /reports/*"),
      (
        buyer,
        "POST PUT DELETE /suppliers/:supplier/* except /suppliers/:supplier/agreements/* /suppliers/:supplier/claims",
      ),
      (
        clerk,
        "POST PUT DELETE /suppliers/* except /suppliers/:supplier/invoices/* /suppliers/:supplier/returns/* /suppliers/:supplier/credits/*",
      ),
      (manager, "POST PUT DELETE /* except /suppliers/:supplier/write-offs/*"),
      (admin(), "POST PUT DELETE /suppliers/*"),
    ],
  }
}

// This finds each route by itself, including any that are added later.
test "each role is refused what isn't its job" {
  set_time_limit(5m)
  access_test.run(with_server, set_up_office, [:shared("/suppliers/*"), :shared("/reports/*")])
}

test "no request breaks a rule of the database or gets a 500" (seed: request_search.Seed) {
  set_time_limit(5m)
  request_search.run(with_server, seed, set_up_office)
}

// This runs many times, with a different fault inside `simulate` each time.
test "whatever fails, retries enter an invoice once and claim its rebate once" {
  set_time_limit(5m)
  with_server(() => {
    acme = Office.open()
    _ = acme.agree(agreement())
    _ = acme.agree(agreement())
    clerk = acme.clerk.with_header("idempotency-key", "k")
    body = invoice("a", "2026-02-01", [("pumps", 600), ("valves", 400)])
    simulate(() => {
      _ = clerk.post(acme.path("/invoices"), body)
      _ = acme.prepare("2026-Q1")
    })

    expect test_db.rows("select count(*) in (0, 2) from claim") == [[some("t")]]
    expect clerk.post(acme.path("/invoices"), body).status() == 201
    expect acme.prepare("2026-Q1").status() == 200
    expect test_db.rows("select amount from claim") == [[some("20.00")], [some("20.00")]]
  })
}

test "a write whose connection goes silent doesn't keep its supplier from the next clerk" {
  set_time_limit(5m)
  with_server(() => {
    acme = Office.open()
    _ = acme.agree(agreement())
    simulate(only: [:silence], () => {
      _ = acme.enter("/invoices", invoice("a", "2026-02-01", [("pumps", 1000)]))
      _ = acme.prepare("2026-Q1")
    })

    began = Clock.now()
    _ = acme.buy("b", "2026-02-01", [("pumps", 1)])
    expect Clock.now() - began <= 5s
  })
}

test "a document shows its own lines, and an invoice its own returns" {
  with_server(() => {
    acme = Office.open()
    agreed = acme.agree(agreement())
    documents = [1, 2, 3].map(n => {
      amount = Money.units(n)
      bought = acme.buy("{n}", "2026-02-01", [("pumps", amount)])
      returned = acme.send_back(bought, "{n}", "2026-03-01", [(1, amount)])
      (amount, bought, returned, acme.receive("{n}", [(agreed, amount)]))
    })

    for (amount, bought, returned, credited) in documents {
      for path in ["/invoices/{bought}", "/returns/{returned}", "/credits/{credited}"] {
        shown = acme.get(path)
        expect shown.int_at("lines.size") == 1 and shown.json_at("lines.0.amount") == "{amount}"
      }

      listed = acme.get("/invoices/{bought}/returns")
      expect listed.int_at("items.size") == 1 and listed.int_at("items.0.id") == returned
    }
  })
}

test "each list has the same items when it's read one at a time" {
  with_server(() => {
    acme = Office.open()
    _ = acme.with_supplier("Bolt")
    bought = acme.buy("a", "2026-02-01", [("pumps", 1000), ("valves", 1000)])
    for number in ["b", "c"] {
      _ = acme.buy(number, "2026-01-01", [("pumps", 1)])
      _ = acme.send_back(bought, number, "2026-03-01", [(1, 1)])
      _ = acme.receive(number, [(acme.agree(agreement()), 1)])
    }

    _ = acme.prepare("2026-Q1")
    for claimed in [1, 2] { _ = acme.write_off(claimed, 1) }
    records: List<Text> = [
      "/agreements",
      "/agreements/1/lines",
      "/invoices",
      "/invoices/{bought}/returns",
      "/credits",
      "/claims",
      "/write-offs",
    ]

    for path in records.map(rest => acme.path(rest))
        + ["/suppliers", "/reports/unpaid", "/reports/ageing", "/reports/tiers"] {
      whole = acme.manager.get(path)
      expect whole.int_at("items.size") > 1
      var after = ""
      for at in 0..whole.int_at("items.size") {
        page = acme.manager.get("{path}?limit=1&after={after}")
        expect page.json_at("items") == "[{whole.json_at("items.{at}")}]"
        after = json.parse(page.body).at("next").opt_text() else ""
      }

      expect after == ""
    }
  })
}
