import keys
import tasks
import server/scenarios { move_clock }
import server/test_db
import ./office { Office, agreement, database_refuses, flat, invoice, with_server }

with scenarios, Keys, keys.KeyChecks = office.fake_keys()

test "each claim is what has been earned so far, less what has been claimed" {
  with_server(() => {
    acme = Office.open()
    _ = acme.agree(
      agreement(tiers: `[{"threshold":1000,"percent":2},{"threshold":5000,"percent":3}]`)
    )
    _ = acme.buy("a", "2026-03-31", [("pumps", 900)])
    _ = acme.buy("b", "2026-04-01", [("pumps", 1100.25)])
    _ = acme.buy("c", "2026-09-30", [("pumps", 3000.25)])
    expect acme.prepare("2026-Q1").body == `{"claims":[],"total":0.00}`
    expect acme.prepare("2026-Q2").json_at("total") == "40.01"

    third = acme.prepare("2026-Q3")
    expect third.json_at("claims.0.earned") == "150.02"
    expect third.json_at("claims.0.claimed_before") == "40.01"
    expect third.json_at("claims.0.amount") == "110.01"
    expect acme.get("/claims").int_at("items.size") == 2
    expect acme.get("/claims?quarter=2026-Q3").json_at("items") == third.json_at("claims")
  })
}

test "a return that loses a tier is given back, even after the year has ended" {
  with_server(() => {
    acme = Office.open()
    id = acme.agree(agreement(2025))
    bought = acme.buy("a", "2025-11-01", [("pumps", 1000)])
    expect acme.prepare("2025-Q4").json_at("total") == "20.00"

    _ = acme.send_back(bought, "r", "2026-08-01", [(1, 1)])
    expect acme.prepare("2026-Q1").json_at("total") == "-20.00"
    expect acme.get("/claims").json_at("items.0.amount") == "20.00"
    expect acme.buyer.delete(acme.path("/agreements/{id}")).text_at("code") == "in_use"
  })
}

test "lines that move to another agreement are given back as they're claimed again" {
  with_server(() => {
    acme = Office.open()
    annual = acme.agree(agreement())
    _ = acme.buy("a", "2026-01-05", [("pumps", 1000)])
    _ = acme.prepare("2026-Q1")
    _ = acme.agree(agreement(percent: 5, priority: 1, excludes: [annual]))
    second = acme.prepare("2026-Q2")
    expect [0, 1].map(at => second.json_at("claims.{at}.amount")) == ["-20.00", "50.00"]
  })
}

test "a quarter is prepared once it has ended, and again until a later one is" {
  with_server(() => {
    acme = Office.open()
    _ = acme.agree(agreement())
    _ = acme.buy("a", "2026-01-05", [("pumps", 1000)])
    expect acme.prepare(each("2027-Q1", "9999-Q4")).text_at("code") == "quarter_open"
    expect acme.prepare("2026-Q1").json_at("total") == "20.00"
    _ = acme.buy("late", "2026-01-06", [("pumps", 100)])
    expect acme.prepare("2026-Q1").json_at("total") == "2.00"
    expect acme.prepare("2026-Q2").json_at("total") == "0.00"
    expect acme.prepare("2026-Q1").text_at("code") == "quarter_passed"
  })
}

test "a quarter is prepared even if there's no agreement to claim under" {
  with_server(() => {
    acme = Office.open()
    _ = acme.buy("a", "2026-02-10", [("pumps", 1000)])
    expect acme.prepare("2026-Q2").body == `{"claims":[],"total":0.00}`

    _ = acme.agree(flat(2))
    earlier = acme.prepare("2026-Q1")
    expect earlier.status() == 409 and earlier.text_at("code") == "quarter_passed"
    expect acme.prepare("2026-Q2").json_at("total") == "20.00"
  })
}

test "a repeat with the same key gets the first reply, and claims nothing that's new" {
  with_server(() => {
    acme = Office.open()
    id = acme.agree(flat(2))
    keyed = Office { ..acme, buyer: acme.buyer.with_header("idempotency-key", "k") }
    _ = acme.buy("a", "2026-02-10", [("pumps", 1000)])
    first = keyed.prepare("2026-Q1")
    expect first.json_at("total") == "20.00"

    _ = acme.buy("b", "2026-02-10", [("pumps", 500)])
    expect keyed.prepare("2026-Q1").body == first.body
    expect acme.statement(id).int_at("claims.size") == 1
    expect acme.statement(id).json_at("unclaimed") == "10.00"

    reused = keyed.prepare("2026-Q2")
    expect reused.status() == 409 and reused.text_at("code") == "key_reused"
    rekeyed = Office { ..acme, buyer: acme.buyer.with_header("idempotency-key", "l") }
    expect rekeyed.prepare("2026-Q1").json_at("total") == "10.00"
  })
}

test "a quarter can't be prepared until its last day is over" {
  with_server(() => {
    acme = Office.open()
    move_clock(30 * 24h + 14h)  // to 23:00 on the 31st of March
    expect acme.prepare("2027-Q1").text_at("code") == "quarter_open"
    move_clock(1h)
    expect acme.prepare("2027-Q1").status() == 200
  })
}

test "buyers who prepare a quarter at once, as invoices arrive, claim nothing twice" {
  with_server(() => {
    acme = Office.open()
    _ = acme.agree(agreement())
    statuses = tasks.map_index(6, i => {
      if i % 2 == 1 { return acme.prepare("2026-Q1").status() }
      acme.enter("/invoices", invoice("a{i}", "2026-01-05", [("pumps", 1000)])).status()
    })

    expect statuses == [201, 200, 201, 200, 201, 200] and acme.prepare("2026-Q1").status() == 200
    expect test_db.rows("select sum(amount) from claim") == [[some("60.00")]]
  })
}

test "the database itself refuses a claim that doesn't add up, or a change to one" {
  with_server(() => {
    acme = Office.open()
    _ = acme.agree(agreement())
    _ = acme.buy("a", "2026-01-05", [("pumps", 1000)])
    _ = acme.prepare("2026-Q1")
    expect database_refuses("update claim set quarter = '2026-Q2'")
    expect database_refuses("delete from claim")
    for (before, amount, is_refused) in [(0, 30, true), (20, 11, true), (20, 10, false)] {
      expect is_refused == database_refuses("""
        insert into claim
          (supplier_id, agreement_id, quarter, counted, earning, earned, claimed_before, amount)
        values (1, 1, '2026-Q2', 1500, 1500, 30, {before}, {amount})
        """)
    }
  })
}

test "a claim is due after the days that its agreement had when it was prepared" {
  with_server(() => {
    acme = Office.open()
    path = "/agreements/{acme.agree(flat(2, payment_days: "0"))}"
    for (quarter, bought_on, due_on, next_terms) in [
      ("2026-Q1", "2026-02-10", "2027-03-01", flat(2, payment_days: "45")),
      ("2026-Q2", "2026-05-10", "2027-04-15", flat(2, payment_days: "365")),
      ("2026-Q3", "2026-08-10", "2028-02-29", flat(2)),
      ("2026-Q4", "2026-11-10", "2027-03-31", flat(2, payment_days: "10")),
    ] {
      _ = acme.buy(quarter, bought_on, [("pumps", 1000)])
      expect acme.prepare(quarter).text_at("claims.0.due_on") == due_on
      expect acme.buyer.put(acme.path(path), next_terms).status() == 204
      expect acme.get("/claims?quarter={quarter}").text_at("items.0.due_on") == due_on
    }

    expect acme.get(path).int_at("terms.payment_days") == 10
    expect acme.get("{path}/statement").text_at("claims.1.due_on") == "2027-04-15"
  })
}

test "a claim's days are counted from the day in UTC, whatever the database's time zone" {
  with_server(() => {
    acme = Office.open()
    _ = acme.agree(flat(2, payment_days: "1"))
    _ = acme.buy("a", "2026-02-10", [("pumps", 1000)])
    move_clock(14h)  // to 23:00, when it's already tomorrow in Tokyo
    expect acme.prepare("2026-Q1").text_at("claims.0.due_on") == "2027-03-02"
    with db.Pool = db.new_pool(), db.Db = test_db.of_scene() {
      in_tokyo = db.snapshot(tx => {
        _ = tx.all<Text?>("select set_config('timezone', 'Asia/Tokyo', true)")
        all_on(edit tx, acme.supplier)
      })

      expect "{in_tokyo[0].due_on}" == "2027-03-02"
    }
  })
}
