import keys
import server/scenarios
import ./office { Office, agreement, flat, with_server }

with scenarios, Keys, keys.KeyChecks = office.fake_keys()

test "a line says which agreement took it, and its verdict can be asked for as of a day" {
  with_server(() => {
    acme = Office.open()
    annual = acme.agree(flat(1))
    better = acme.agree(agreement(priority: 1, excludes: [annual]))
    _ = acme.buy("a", "2026-03-31", [("pumps", 600)])
    _ = acme.buy("b", "2026-04-01", [("pumps", 600)])
    first = acme.get("/agreements/{annual}/lines?limit=1")
    expect first.int_at("items.0.verdict.lost_to") == better
    second = acme.get("/agreements/{annual}/lines?after={first.text_at("next")}")
    expect second.text_at("items.0.date") == "2026-04-01"

    in_march = acme.get("/agreements/{annual}/lines?through=2026-03-31")
    expect in_march.int_at("items.size") == 1 and in_march.text_at("items.0.verdict") == "earns"
  })
}

test "the list has the lines in the agreement's period, as far as the day that's asked for" {
  with_server(() => {
    acme = Office.open()
    id = acme.agree(agreement().replace("01-01", "04-01").replace("12-31", "09-30"))
    for day in ["03-31", "04-01", "09-30", "10-01"] {
      _ = acme.buy(day, "2026-{day}", [("pumps", 600)])
    }

    for (through, expected) in [("03-31", ""), ("09-29", "no_tier"), ("12-31", "earns earns")] {
      lines = acme.get("/agreements/{id}/lines?through=2026-{through}")
      verdicts =
        List.filled_by(lines.int_at("items.size"), at => lines.text_at("items.{at}.verdict"))
      expect verdicts.join(" ") == expected
    }

    no_such_day = acme.get("/agreements/{id}/lines?through=2026-02-30")
    expect no_such_day.status() == 400 and no_such_day.text_at("field") == "through"

    bolt = acme.with_supplier("Bolt")
    expect bolt.get("/agreements/{id}/lines").status() == 404 and bolt.statement(id).status() == 404
  })
}

test "a page has up to 5,000 lines" {
  with_server(() => {
    acme = Office.open()
    path = "/agreements/{acme.agree(agreement())}/lines"
    expect acme.get("{path}?limit=5000").status() == 200
    refused = acme.get("{path}?limit=5001")
    expect refused.status() == 400 and refused.text_at("field") == "limit"
  })
}
