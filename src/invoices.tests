import keys
import tasks
import server/db { Schema }
import server/scenarios
import server/test_db
import ./database
import ./main
import ./office { Office, database_refuses, invoice, with_server }

with scenarios, Keys, keys.KeyChecks = office.fake_keys()

test "a clerk enters an invoice, finds it by its number and deletes it" {
  with_server(() => {
    acme = Office.open()
    id = acme.buy("a-1", "2026-02-01", [("pumps", 10.50), ("valves", 0)])
    _ = acme.buy("a-2", "2026-01-01", [("pumps", 1)])
    entered = acme.get("/invoices/{id}")
    expect entered.json_at("total") == "10.50"
    expect entered.json_at("lines.1")
      == `{"line":2,"sku":"VALVES-1","category":"VALVES","amount":0.00,"returned":0.00}`
    expect acme.get("/invoices").text_at("items.0.number") == "A-2"
    expect acme.get("/invoices?number=a-1").json_at("items")
      == `[{"id":1,"number":"A-1","date":"2026-02-01","total":10.50}]`

    expect acme.clerk.delete(acme.with_supplier("bolt").path("/invoices/{id}")).status() == 404
    expect acme.clerk.delete(acme.path("/invoices/{id}")).status() == 204
    expect acme.get("/invoices/{id}").status() == 404
    _ = acme.buy("a-1", "2026-02-01", [("pumps", 105)])
  })
}

test "when two clerks enter one invoice at once, it's only saved once" {
  with_server(() => {
    acme = Office.open()
    statuses = tasks.map(["a-1", " A-1"], number => {
      acme.enter("/invoices", invoice(number, "2026-02-01", [("pumps", 1)])).status()
    })

    expect statuses.sorted() == [201, 409]
    _ = acme.with_supplier("bolt").buy("a-1", "2026-02-01", [("pumps", 1)])
  })
}

test "an invoice needs lines within the limits, and a date that has come somewhere" {
  with_server(() => {
    acme = Office.open()
    for body in [
      invoice("a", "2026-02-01", []),
      invoice("a", "2026-02-01", List.filled(5001, ("pumps", Money.units(1)))),
      invoice("a", "2026-02-01", [("pumps", -0.01)]),
      invoice("a", "2026-02-01", [("pumps", 1_000_000_000_000)]),
      invoice("a", "2026-02-01", [(" ", 1)]),
      invoice("a", "2026-02-30", [("pumps", 1)]),
      invoice("a", "0000-01-01", [("pumps", 1)]),
      invoice("a", "2027-03-03", [("pumps", 1)]),
    ] {
      expect acme.enter("/invoices", body).status() == 400
    }

    _ = acme.buy("a", "2027-03-02", [("pumps", 1)])
  })
}

test "a supplier's invoices can't add up to more than a total holds" {
  with_server(() => {
    acme = Office.open()
    largest = acme.buy("a", "2026-02-01", List.filled(10, ("pumps", Money.units(10.pow(14) - 1))))
    _ = acme.buy("b", "2026-02-01", [("pumps", 0.09)])
    one_more = invoice("c", "2026-02-01", [("pumps", 0.01)])
    expect acme.enter("/invoices", one_more).text_at("code") == "over_quota"
    expect acme.clerk.delete(acme.path("/invoices/{largest}")).status() == 204
    expect acme.enter("/invoices", one_more).status() == 201
  })
}

test "the database itself keeps an invoice's total equal to its lines" {
  with_server(() => {
    acme = Office.open()
    _ = acme.buy("a", "2026-02-01", [("pumps", 100), ("valves", 50)])
    _ = acme.buy("b", "2026-02-01", [("pumps", 0)])
    expect database_refuses("update invoice_line set amount = 51 where line = 2")
    expect database_refuses("update invoice_line set invoice_id = 2 where line = 2")
    expect database_refuses("delete from invoice_line where line = 2")
    expect database_refuses("delete from invoice_line where invoice_id = 2")
    expect database_refuses("insert into invoice_line values (1, 1, 3, 'P', 'PUMPS', 0.01)")
    expect database_refuses("update invoice set total = 150 - total")
    expect not database_refuses("update invoice_line set amount = 75 where invoice_id = 1")
  })
}

test "the database itself keeps what a supplier has invoiced equal to its invoices" {
  with_server(() => {
    acme = Office.open()
    _ = acme.buy("a", "2026-02-01", [("pumps", 100)])
    expect database_refuses("update supplier set invoiced = 99.99")
    expect database_refuses("delete from invoice")
    expect database_refuses("""
      with added as (insert into invoice values (9, 1, 'B', '2026-02-01', 5))
      insert into invoice_line values (1, 9, 1, 'P', 'PUMPS', 5)
      """)

    expect database_refuses(
      "with changed as (update invoice set total = 5) update invoice_line set amount = 5"
    )

    expect not database_refuses("""
      with changed as (update invoice set total = 5), lines as (update invoice_line set amount = 5)
      update supplier set invoiced = 5
      """)
  })
}

test "invoices that were entered before the database kept a tally are in it" {
  first_release = database.Migrations.steps[..office.before_invoice_adds_up]
  inserts: [Sql; 1] = [
    """
      insert into supplier (code, name, invoiced) values ('OLD', 'Old', 7), ('IDLE', 'Idle', 0);
      insert into invoice (supplier_id, number, date, total) values (1, 'A', '2026-02-01', 7);
      insert into invoice_line values (1, 1, 1, 'P', 'PUMPS', 7)
      """,
  ]

  test_db.run(main.main, first_release, inserts: inserts, () => {
    old_supplier = Office { ..Office.open(), supplier: 1 }
    _ = old_supplier.buy("b", "2026-02-01", [("pumps", 100)])
    expect old_supplier.clerk.delete(old_supplier.path("/invoices/1")).status() == 204
    expect test_db.rows("select invoiced from supplier where id = 1") == [[some("100.00")]]
  })
}

test "an invoice's number is checked before its supplier is, and its date after" {
  with_server(() => {
    nobody = Office { ..Office.open(), supplier: 99 }
    odd = nobody.enter("/invoices", invoice("a\u{2013}1", "2026-02-10", [("pumps", 1)]))
    expect odd.status() == 400 and odd.text_at("field") == "number"
    expect nobody.enter("/invoices", invoice("a", "2099-02-10", [("pumps", 1)])).status() == 404
  })
}
