import keys
import tasks
import server/scenarios
import ./office { Office, invoice, with_server }

with scenarios, Keys, keys.KeyChecks = office.fake_keys()

test "a clerk enters an invoice, finds it by its number and deletes it" {
  with_server(() => {
    acme = Office.open()
    id = acme.buy("a-1", "2026-02-01", [("pumps", 10.50), ("valves", 0)])
    _ = acme.buy("a-2", "2026-01-01", [("pumps", 1)])
    entered = acme.get("/invoices/{id}")
    expect entered.json_at("total") == "10.50"
    expect entered.json_at("lines.1")
      == `{"line":2,"sku":"VALVES-1","category":"VALVES","amount":0.00,"returned":0.00}`
    expect acme.get("/invoices").text_at("items.0.number") == "A-2"
    expect acme.get("/invoices?number=a-1").json_at("items")
      == `[{"id":1,"number":"A-1","date":"2026-02-01","total":10.50}]`

    expect acme.clerk.delete(acme.with_supplier("bolt").path("/invoices/{id}")).status() == 404
    expect acme.clerk.delete(acme.path("/invoices/{id}")).status() == 204
    expect acme.get("/invoices/{id}").status() == 404
    _ = acme.buy("a-1", "2026-02-01", [("pumps", 105)])
  })
}

test "when two clerks enter one invoice at once, it's only saved once" {
  with_server(() => {
    acme = Office.open()
    statuses = tasks.map(["a-1", " A-1"], number => {
      acme.enter("/invoices", invoice(number, "2026-02-01", [("pumps", 1)])).status()
    })

    expect statuses.sorted() == [201, 409]
    _ = acme.with_supplier("bolt").buy("a-1", "2026-02-01", [("pumps", 1)])
  })
}

test "an invoice needs lines that aren't negative, and a date that has come somewhere" {
  with_server(() => {
    acme = Office.open()
    for body in [
      invoice("a", "2026-02-01", []),
      invoice("a", "2026-02-01", [("pumps", -0.01)]),
      invoice("a", "2026-02-01", [(" ", 1)]),
      invoice("a", "2026-02-30", [("pumps", 1)]),
      invoice("a", "0000-01-01", [("pumps", 1)]),
      invoice("a", "2027-03-03", [("pumps", 1)]),
    ] {
      expect acme.enter("/invoices", body).status() == 400
    }

    _ = acme.buy("a", "2027-03-02", [("pumps", 1)])
  })
}

test "a supplier's invoices can't add up to more than a total holds" {
  with_server(() => {
    acme = Office.open()
    largest = acme.buy("a", "2026-02-01", List.filled(10, ("pumps", Money.units(10.pow(14) - 1))))
    _ = acme.buy("b", "2026-02-01", [("pumps", 0.09)])
    one_more = invoice("c", "2026-02-01", [("pumps", 0.01)])
    expect acme.enter("/invoices", one_more).text_at("code") == "over_quota"
    expect acme.clerk.delete(acme.path("/invoices/{largest}")).status() == 204
    expect acme.enter("/invoices", one_more).status() == 201
  })
}
