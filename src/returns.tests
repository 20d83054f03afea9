import keys
import tasks
import server/scenarios
import ./office { Office, database_refuses, goods_return, with_server }

with scenarios, Keys, keys.KeyChecks = office.fake_keys()

test "a return shows on its invoice's lines until it's deleted" {
  with_server(() => {
    acme = Office.open()
    bought = acme.buy("a", "2026-02-01", [("pumps", 100), ("valves", 50)])
    first = acme.send_back(bought, "r1", "2026-02-01", [(2, 20), (1, 100)])
    _ = acme.send_back(bought, "r2", "2027-01-05", [(2, 0.50)])
    expect acme.get("/invoices/{bought}").json_at("lines.1.returned") == "20.50"
    expect acme.get("/invoices/{bought}/returns").text_at("items.1.number") == "R2"
    expect acme.get("/returns/{first}").json_at("lines.0") == `{"line":1,"amount":100.00}`
    expect acme.clerk.delete(acme.path("/invoices/{bought}")).text_at("code") == "in_use"

    expect acme.clerk.delete(acme.path("/returns/{first}")).status() == 204
    expect acme.get("/invoices/{bought}").json_at("lines.0.returned") == "0.00"
    expect acme.get("/invoices/{bought}").json_at("lines.1.returned") == "0.50"
  })
}

test "a return has to fit its invoice, and is only entered once" {
  with_server(() => {
    acme = Office.open()
    bought = acme.buy("a", "2026-02-01", [("pumps", 100)])
    _ = acme.send_back(bought, "r1", "2026-03-01", [(1, 60)])
    for (body, status) in [
      (goods_return("R1", "2026-03-01", [(1, 1)]), 409),
      (goods_return("r2", "2026-03-01", [(1, 40.01)]), 409),
      (goods_return("r2", "2026-03-01", [(1, 30), (1, 30)]), 400),
      (goods_return("r2", "2026-03-01", [(0, 1)]), 400),
      (goods_return("r2", "2026-03-01", [(2, 1)]), 400),
      (goods_return("r2", "2026-03-01", [(1, 0)]), 400),
      (goods_return("r2", "2026-01-31", [(1, 1)]), 400),
      (goods_return("r2", "2072-03-01", [(1, 1)]), 400),
    ] {
      expect acme.enter("/invoices/{bought}/returns", body).status() == status
    }

    the_rest = goods_return("r2", "2026-03-01", [(1, 40)])
    expect acme.with_supplier("bolt").enter("/invoices/{bought}/returns", the_rest).status() == 404
    expect acme.enter("/invoices/{bought}/returns", the_rest).status() == 201
  })
}

test "a return is only found under its own supplier" {
  with_server(() => {
    acme = Office.open()
    bought = acme.buy("a", "2026-02-01", [("pumps", 100)])
    path = "/returns/{acme.send_back(bought, "r", "2026-03-01", [(1, 60)])}"
    bolt = acme.with_supplier("bolt")
    expect bolt.get(path).status() == 404 and bolt.get("/invoices/{bought}/returns").status() == 404
    expect bolt.clerk.delete(bolt.path(path)).status() == 404
    expect acme.get(path).status() == 200
  })
}

test "returns that are entered at once can't take back more than was bought" {
  with_server(() => {
    acme = Office.open()
    bought = acme.buy("a", "2026-02-01", [("pumps", 100)])
    statuses = tasks.map_index(4, i => {
      body = goods_return("r{i}", "2026-03-01", [(1, 40)])
      acme.enter("/invoices/{bought}/returns", body).status()
    })

    expect statuses.sorted() == [201, 201, 409, 409]
    expect acme.get("/invoices/{bought}").json_at("lines.0.returned") == "80.00"
  })
}

test "the database itself keeps a line's returns within the line" {
  with_server(() => {
    acme = Office.open()
    _ = acme.send_back(acme.buy("a", "2026-02-01", [("pumps", 100)]), "r", "2026-03-01", [(1, 60)])
    expect database_refuses("update return_line set amount = 61")
    expect database_refuses("update invoice_line set returned = 0")
    for (amount, is_refused) in [(59, true), (60, false)] {
      expect is_refused == database_refuses("""
        with
          invoices as (update invoice set total = {amount}::bigint),
          suppliers as (update supplier set invoiced = {amount}::bigint)
        update invoice_line set amount = {amount}::bigint
        """)
    }
  })
}

test "the database itself keeps a return on the invoice whose lines it reduces" {
  with_server(() => {
    acme = Office.open()
    _ = acme.send_back(acme.buy("a", "2026-12-31", [("pumps", 100)]), "r", "2027-01-05", [(1, 60)])
    _ = acme.buy("b", "2027-01-01", [("pumps", 100)])
    expect database_refuses("update goods_return set invoice_id = 2")
    expect database_refuses("""
      with moved as (update return_line set invoice_id = 2)
      update invoice_line set returned = 60 - returned
      """)

    expect not database_refuses("""
      with heading as (update goods_return set invoice_id = 2), moved as (update return_line set invoice_id = 2)
      update invoice_line set returned = 60 - returned
      """)
  })
}

test "a repeated return is a duplicate before it's too large, and a refused number stays free" {
  with_server(() => {
    acme = Office.open()
    bought = acme.buy("a", "2026-02-10", [("pumps", 600)])
    _ = acme.send_back(bought, "R", "2026-03-01", [(1, 400)])
    for (number, code) in [("R", "duplicate"), ("R2", "over_returned")] {
      body = goods_return(number, "2026-03-01", [(1, 400)])
      refused = acme.enter("/invoices/{bought}/returns", body)
      expect refused.status() == 409 and refused.text_at("code") == code
    }

    _ = acme.send_back(bought, "R2", "2026-03-01", [(1, 200)])
  })
}
