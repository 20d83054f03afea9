import keys
import server/scenarios
import ./office { Office, agreement, hire, only, with_server }

with scenarios, Keys, keys.KeyChecks = office.fake_keys()

test "the unpaid report has each agreement that isn't settled, and doesn't net them" {
  with_server(() => {
    acme = Office.open()
    [settled, overpaid, unpaid] = [2024, 2025, 2026].map(year => {
      _ = acme.buy("{year}", "{year}-06-01", [("pumps", 1000)])
      acme.agree(agreement(year))
    }) else panic("there are three")

    _ = acme.prepare("2025-Q4")
    _ = acme.receive("c", [(settled, 20), (overpaid, 25), (unpaid, 0.01)])
    _ = acme.with_supplier("bolt")

    report = acme.manager.get("/reports/unpaid?limit=1")
    expect report.json_at("items.0.unpaid") == "19.99"
      and report.json_at("items.0.overpaid") == "5.00"
    expect report.int_at("items.0.agreements.size") == 2
    expect report.int_at("items.0.agreements.1.agreement_id") == unpaid
    expect report.json_at("items.0.agreements.1.unclaimed") == "20.00"

    rest = acme.manager.get("/reports/unpaid?after={report.text_at("next")}")
    expect rest.text_at("items.0.supplier.code") == "BOLT"
      and rest.json_at("items.0.unpaid") == "0.00"
  })
}

test "an agreement that's paid in full stays on the unpaid report until it has been claimed" {
  with_server(() => {
    acme = Office.open()
    id = acme.agree(agreement())
    _ = acme.buy("a", "2026-06-01", [("pumps", 1000)])
    _ = acme.receive("c", [(id, 20)])
    expect acme.manager.get("/reports/unpaid").json_at("items.0.agreements.0.unclaimed") == "20.00"
    _ = acme.prepare("2026-Q2")
    expect acme.manager.get("/reports/unpaid").int_at("items.0.agreements.size") == 0
  })
}

test "the tiers report has the distance to the next tier of each agreement that hasn't ended" {
  with_server(() => {
    acme = Office.open()
    _ = acme.agree(agreement(2027).replace("2027-12-31", "2027-02-28"))
    _ = acme.agree(agreement(2027).replace("2027-12-31", "2027-03-01"))
    _ = acme.agree(agreement(2027, counts: only("pumps")))
    _ = acme.buy("a", "2027-01-10", [("pumps", 749.50), ("valves", 300)])

    report = acme.manager.get("/reports/tiers")
    expect report.int_at("items.0.agreements.size") == 2
    expect report.json_at("items.0.agreements.0.next_tier") == "null"
    expect report.json_at("items.0.agreements.1.next_tier")
      == `{"threshold":1000.00,"percent":2.000,"distance":250.50}`
  })
}

test "a `next` from the list of suppliers starts a report after that supplier" {
  report = each("unpaid", "ageing", "tiers")
  with_server(() => {
    acme = Office.open()
    _ = acme.with_supplier("Bolt")
    third = acme.with_supplier("Cogs")
    next = acme.manager.get("/suppliers?limit=2").text_at("next")
    rest = acme.manager.get("/reports/{report}?after={next}")
    expect rest.int_at("items.size") == 1 and rest.int_at("items.0.supplier.id") == third.supplier
  })
}

test "each report is empty with no suppliers, and lists one that has no agreement" {
  (report, rest) = each(
    ("unpaid", `"unpaid":0.00,"overpaid":0.00,"written_off":0.00,"agreements":[]`),
    (
      "ageing",
      `"outstanding":0.00,"not_due":0.00,"days_1_30":0.00,"days_31_60":0.00,"days_61_90":0.00,"over_90":0.00,"claims":[]`,
    ),
    ("tiers", `"agreements":[]`),
  )

  with_server(() => {
    manager = hire("max", "manager")
    expect manager.get("/reports/{report}").json_at("items") == "[]"

    _ = Office.open().buy("a", "2026-02-10", [("pumps", 1000)])
    expect manager.get("/reports/{report}").json_at("items")
      == `[{"supplier":{"id":1,"code":"ACME","name":"Acme"},*}]`.replace("*", rest)
  })
}

test "a page of a report has 1 to 100 suppliers" {
  report = each("unpaid", "ageing", "tiers")
  with_server(() => {
    manager = hire("max", "manager")
    expect manager.get("/reports/{report}?limit=100").status() == 200
    for limit in [0, 101] {
      refused = manager.get("/reports/{report}?limit={limit}")
      expect refused.status() == 400 and refused.text_at("field") == "limit"
    }
  })
}
