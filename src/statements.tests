import keys
import server/scenarios
import ./office { Office, agreement, with_server }

with scenarios, Keys, keys.KeyChecks = office.fake_keys()

test "a statement shows what counts, what earns and how far the next tier is" {
  with_server(() => {
    acme = Office.open()
    id = acme.agree(
      agreement(
        tiers: `[{"threshold":1000,"percent":2},{"threshold":5000,"percent":3}]`,
        counts: `{"except":{"categories":["parts"]}}`,
        earns: `{"except":{"skus":["freight-1"]}}`,
      )
    )

    _ = acme.buy("a", "2026-02-01", [("pumps", 900), ("freight", 100), ("parts", 50)])
    _ = acme.with_supplier("bolt").buy("a", "2026-02-01", [("pumps", 9000)])
    shown = acme.statement(id)
    expect shown.json_at("counted") == "1000.00" and shown.json_at("earning") == "950.00"
    expect shown.json_at("earned") == "19.00" and shown.json_at("tier.percent") == "2.000"
    expect shown.json_at("next_tier.distance") == "4000.00"

    lines = acme.get("/agreements/{id}/lines")
    expect [0, 1, 2].map(at => lines.json_at("items.{at}.counts")) == ["true", "true", "false"]
    expect [0, 1, 2].map(at => lines.text_at("items.{at}.verdict"))
      == ["earns", "not_eligible", "earns"]
    expect acme.get("/agreements/99/{each("lines", "statement")}").status() == 404
  })
}

test "a return reduces the year of its purchase, even if that loses a tier" {
  with_server(() => {
    acme = Office.open()
    (last_year, this_year) = (acme.agree(agreement(2026)), acme.agree(agreement(2027)))
    december = acme.buy("a", "2026-12-31", [("pumps", 1000)])
    _ = acme.buy("b", "2027-01-01", [("pumps", 1500)])
    expect acme.statement(last_year).json_at("earned") == "20.00"

    _ = acme.send_back(december, "r", "2027-02-01", [(1, 0.01)])
    shown = acme.statement(last_year)
    expect shown.json_at("earned") == "0.00" and shown.json_at("tier") == "null"
    expect shown.json_at("next_tier.distance") == "0.01"
    expect acme.statement(this_year).json_at("earned") == "30.00"
    expect acme.get("/agreements/{this_year}/lines").int_at("items.size") == 1
  })
}

test "a statement matches credits to claims, and shows what a return leaves overpaid" {
  with_server(() => {
    acme = Office.open()
    (id, other) = (acme.agree(agreement(2026)), acme.agree(agreement(2027)))
    bought = acme.buy("a", "2026-02-01", [("pumps", 1000)])
    _ = acme.buy("b", "2026-05-01", [("pumps", 500)])
    _ = acme.buy("c", "2026-08-01", [("pumps", 250)])
    for quarter in ["2026-Q1", "2026-Q2"] { _ = acme.prepare(quarter) }
    _ = acme.receive("c", [(id, 24), (other, 99)])

    shown = acme.statement(id)
    figures = ["earned", "claimed", "unclaimed", "credited", "unpaid", "overpaid"]
    expect figures.map(name => shown.json_at(name)).join(" ") == "35.00 30.00 5.00 24.00 11.00 0.00"
    expect [0, 1].map(at => shown.json_at("claims.{at}.outstanding")) == ["0.00", "6.00"]

    _ = acme.send_back(bought, "r", "2026-09-01", [(1, 1000)])
    _ = acme.prepare("2026-Q3")
    later = acme.statement(id)
    expect figures.map(name => later.json_at(name)).join(" ") == "0.00 0.00 0.00 24.00 0.00 24.00"
    expect later.json_at("unmatched_credit") == "24.00"
  })
}
