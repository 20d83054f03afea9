import keys
import sql
import server/scenarios { Reply, move_clock }
import server/test_db
import ./office { Deals, Office, admin, figures, flat, with_server }
import ./database
import ./main

with scenarios, Keys, keys.KeyChecks = office.fake_keys()

fn report(acme: Office, on: Str = "") -> Reply { acme.manager.get("/reports/ageing?on={on}") }

// The first supplier's total, and then its five columns.
fn columns(reply: Reply) -> Text {
  names: List<Str> = ["outstanding", "not_due", "days_1_30", "days_31_60", "days_61_90", "over_90"]
  figures(reply, "items.0.", names).replace(".00", "")
}

test "a claim moves through the columns from the day after it's due" {
  with_server(() => {
    acme = Office.open()
    path = acme.path("/agreements/{acme.agree(flat(2, payment_days: "0"))}")
    _ = acme.buy("a", "2026-02-10", [("pumps", 10_000)])
    _ = acme.buy("b", "2026-05-10", [("pumps", 20_000)])
    for (quarter, next_days) in [("2026-Q1", "45"), ("2026-Q2", "10")] {
      _ = acme.prepare(quarter)
      expect acme.buyer.put(path, flat(2, payment_days: next_days)).status() == 204
    }

    for (days, expected, overdue) in [
      (-9000, "600 600 0 0 0 0", "0 0"),
      (0, "600 600 0 0 0 0", "0 0"),
      (1, "600 400 200 0 0 0", "1 0"),
      (30, "600 400 200 0 0 0", "30 0"),
      (31, "600 400 0 200 0 0", "31 0"),
      (45, "600 400 0 200 0 0", "45 0"),
      (46, "600 0 400 200 0 0", "46 1"),
      (60, "600 0 400 200 0 0", "60 15"),
      (61, "600 0 400 0 200 0", "61 16"),
      (90, "600 0 0 400 200 0", "90 45"),
      (91, "600 0 0 400 0 200", "91 46"),
    ] {
      shown = report(acme, "{time.date(Clock.now() + 24h * days)}")
      expect columns(shown) == expected
      expect figures(shown, "items.0.claims.", ["0.days_overdue", "1.days_overdue"]) == overdue
    }

    expect columns(report(acme, "9999-12-31")) == "600 0 0 0 0 600"
    expect columns(acme.manager.get("/reports/ageing")) == "600 600 0 0 0 0"
    move_clock(15h)  // to midnight
    expect columns(acme.manager.get("/reports/ageing")) == "600 400 200 0 0 0"
  })
}

test "the report lists only what's claimed and outstanding, whatever day it counts to" {
  with_server(() => {
    deal = Office.open().claim_twice()
    _ = deal.acme.buy("unclaimed", "2026-08-10", [("pumps", 5000)])
    _ = deal.receive("c", 400, names: deal.q2)
    expect report(deal.acme).json_at("items.0.claims")
      == `[{"claim_id":1,"agreement_id":1,"quarter":"2026-Q1","due_on":"2027-03-31","outstanding":200.00,"days_overdue":0}]`

    expect deal.acme.write_off(deal.q1, 20).status() == 201
    expect columns(report(deal.acme, "2020-01-01")) == "180 180 0 0 0 0"
  })
}

test "claims are listed by due day and then by id, whichever agreement they're under" {
  with_server(() => {
    acme = Office.open()
    for days in ["30", "5", "30"] { _ = acme.agree(flat(2, payment_days: days)) }
    for (quarter, day) in [("2026-Q1", "2026-02-10"), ("2026-Q2", "2026-05-10")] {
      _ = acme.buy(quarter, day, [("pumps", 1000)])
      _ = acme.prepare(quarter)
    }

    shown = report(acme)
    expect List.filled_by(6, at => shown.int_at("items.0.claims.{at}.claim_id"))
      == [2, 5, 1, 3, 4, 6]
  })
}

test "the report is for managers, and needs a real day" {
  with_server(() => {
    acme = Office.open()
    for caller in [acme.buyer, acme.clerk, admin()] {
      expect caller.get("/reports/ageing").status() == 403
    }

    expect report(acme, "2027-02-29").status() == 400
    expect columns(report(acme)) == "0 0 0 0 0 0"
  })
}

test "an older database's claims are due in 30 days, and can be aged and written off" {
  inserts: [Sql; 1] = [
    `
      do $$ begin
        insert into supplier (code, name, invoiced, claimed_through)
          values ('OLD', 'Old', 10000, '2026-03-31');
        insert into agreement (supplier_id, terms) values (1, '{
          "name": "Flat", "starts_on": "2026-01-01", "ends_on": "2026-12-31", "basis": "everything",
          "tiers": [{"threshold": 0, "percent": 2}], "priority": 0, "excludes": [],
          "counts": {}, "earns": {}}');
        insert into invoice (supplier_id, number, date, total) values (1, 'A', '2026-02-10', 10000);
        insert into invoice_line values (1, 1, 1, 'P', 'PUMPS', 10000);
        insert into claim values (default, 1, 1, '2026-Q1', '2026-04-05 23:30Z', 10000, 10000, 200, 0, 200);
        insert into credit (supplier_id, number, date) values (1, 'C', '2026-04-20');
        insert into credit_line values (1, 1, 1, 1, 150);
      end $$
      `,
  ]

  older = database.Migrations.steps[..office.before_add_claim_payment_days]
  test_db.run(main.main, older, inserts: inserts, () => {
    acme = Office { ..Office.open(), supplier: 1 }
    expect acme.get("/agreements/1").int_at("terms.payment_days") == 30
    names: List<Str> = ["due_on", "withdrawn", "credited", "written_off", "outstanding"]
    expect figures(acme.get("/agreements/1/statement"), "claims.0.", names)
      == `"2026-05-05" 0.00 150.00 0.00 50.00`

    late = report(acme, "2026-06-05")
    expect late.int_at("items.0.claims.0.days_overdue") == 31 and columns(late) == "50 0 0 50 0 0"

    expect acme.write_off(1, 50).status() == 201
    cleared = report(acme, "2026-06-05")
    expect cleared.text_at("items.0.supplier.code") == "OLD"
    expect cleared.json_at("items.0.claims") == "[]" and columns(cleared) == "0 0 0 0 0 0"
  })
}

test "after a return, a claim stays as outstanding as it was until its agreement is next prepared" {
  with_server(() => {
    Deals { acme, volume, pumps, second_invoice } = Office.open().two_deals()
    _ = acme.prepare_for("2026-Q2", [volume])
    _ = acme.send_back(second_invoice, "r", "2026-08-01", [(1, 5000)])
    _ = acme.prepare_for("2026-Q3", [pumps])
    expect figures(acme.statement(volume), "", ["claims.0.outstanding", "unclaimed"])
      == "700.00 -100.00"
    expect acme.manager.get("/reports/ageing").json_at("items.0.outstanding") == "850.00"

    _ = acme.prepare_for("2026-Q3", [volume])
    expect figures(acme.statement(volume), "", ["claims.0.outstanding", "unclaimed"])
      == "600.00 0.00"
    expect acme.manager.get("/reports/ageing").json_at("items.0.outstanding") == "750.00"
  })
}
