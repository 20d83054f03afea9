// Scenes in which a buyer prepares a quarter for just some of a supplier's agreements.
import keys
import tasks
import server/scenarios { move_clock }
import ./office { Deals, Office, amounts, choice, figures, flat, only, with_server }

with scenarios, Keys, keys.KeyChecks = office.fake_keys()

test "what a passed-over agreement has earned stays unclaimed, and doesn't age" {
  with_server(() => {
    Deals { acme, volume, pumps, .. } = Office.open().two_deals()
    first = acme.prepare_for("2026-Q1", [volume])
    expect amounts(first) == [(volume, "200.00")] and first.json_at("total") == "200.00"
    expect figures(acme.statement(pumps), "", ["claims", "earned", "unclaimed", "unpaid"])
      == "[] 150.00 150.00 150.00"
    expect acme.manager.get("/reports/ageing").json_at("items.0.outstanding") == "200.00"
  })
}

test "a passed-over agreement claims it all when it's next prepared" {
  with_server(() => {
    Deals { acme, volume, pumps, .. } = Office.open().two_deals()
    _ = acme.prepare_for("2026-Q1", [volume])
    expect amounts(acme.prepare_for("2026-Q2", [volume])) == [(volume, "500.00")]
    expect acme.prepare_for("2026-Q2", [volume]).body == `{"claims":[],"total":0.00}`

    last = acme.prepare("2026-Q4")
    expect amounts(last) == [(pumps, "150.00")]
    expect last.json_at("claims.0.claimed_before") == "0.00"
  })
}

test "claims are in their agreements' order, whatever the order of the list" {
  with_server(() => {
    Deals { acme, volume, pumps, .. } = Office.open().two_deals()
    both = acme.prepare_for("2026-Q1", [pumps, volume])
    expect amounts(both) == [(volume, "200.00"), (pumps, "100.00")]
    expect both.json_at("total") == "300.00"
  })
}

test "once a quarter is prepared for one agreement, an earlier one can't be for any" {
  with_server(() => {
    Deals { acme, volume, pumps, .. } = Office.open().two_deals()
    expect amounts(acme.prepare_for("2026-Q2", [volume])) == [(volume, "700.00")]
    earlier = acme.prepare_for("2026-Q1", [pumps])
    expect earlier.status() == 409 and earlier.text_at("code") == "quarter_passed"
    expect amounts(acme.prepare_for("2026-Q2", [pumps])) == [(pumps, "150.00")]
  })
}

test "a refused list saves nothing, and doesn't prepare its quarter" {
  with_server(() => {
    Deals { acme, volume, pumps, .. } = Office.open().two_deals()
    foreign = acme.with_supplier("Bolt").agree(flat(2))
    for (body, field) in [
      (choice("2026-Q2", []), "agreement_ids"),
      (choice("2026-Q2", []).replace("[]", "null"), "agreement_ids"),
      (choice("2026-Q2", List.filled(201, volume)), "agreement_ids"),
      (choice("2026-Q2", [volume, volume]), "agreement_ids[1]"),
      (choice("2026-Q2", [volume, pumps, volume]), "agreement_ids[2]"),
      (choice("2026-Q2", [volume, foreign]), "agreement_ids[1]"),
      (choice("2026-Q2", [Int.max_value()]), "agreement_ids[0]"),
      (choice("2027-Q1", [foreign]), "agreement_ids[0]"),
    ] {
      reply = acme.buyer.post(acme.path("/claims"), body)
      expect reply.status() == 400 and reply.text_at("field") == field
    }

    expect acme.enter("/claims", choice("2026-Q2", [volume])).status() == 403
    expect acme.buyer.post("/suppliers/99/claims", choice("2026-Q2", [volume])).status() == 404
    expect amounts(acme.prepare("2026-Q1")) == [(volume, "200.00"), (pumps, "100.00")]
  })
}

test "a chosen agreement gives back what it no longer earns" {
  with_server(() => {
    Deals { acme, volume, pumps, second_invoice } = Office.open().two_deals()
    _ = acme.prepare_for("2026-Q2", [volume])
    _ = acme.send_back(second_invoice, "r", "2026-08-01", [(1, 5000)])
    expect amounts(acme.prepare_for("2026-Q3", [volume])) == [(volume, "-100.00")]
    expect figures(acme.statement(pumps), "", ["claims", "unclaimed"]) == "[] 150.00"
  })
}

test "buyers who prepare one agreement and all of them at once claim nothing twice" {
  with_server(() => {
    Deals { acme, volume, pumps, .. } = Office.open().two_deals()
    chooser = each(0, 1)
    statuses = tasks.map_index(2, i => {
      if i == chooser { return acme.prepare_for("2026-Q2", [volume]).status() }
      acme.prepare("2026-Q2").status()
    })

    expect statuses == [200, 200]
    expect amounts(acme.statement(volume)) == [(volume, "700.00")]
    expect amounts(acme.statement(pumps)) == [(pumps, "150.00")]
  })
}

test "a passed-over agreement keeps its credit, and is due from the day that it's prepared" {
  with_server(() => {
    Deals { acme, volume, pumps, .. } = Office.open().two_deals()
    _ = acme.receive("c", [(pumps, 60)])
    _ = acme.prepare_for("2026-Q1", [volume])
    expect acme.statement(pumps).json_at("unmatched_credit") == "60.00"

    move_clock(10 * 24h)  // to the 11th of March
    slower = flat(1, earns: only("pumps"), payment_days: "45")
    expect acme.buyer.put(acme.path("/agreements/{pumps}"), slower).status() == 204
    expect amounts(acme.prepare_for("2026-Q2", [pumps])) == [(pumps, "150.00")]
    expect figures(acme.statement(pumps), "claims.0.", ["credited", "outstanding", "due_on"])
      == `60.00 90.00 "2027-04-25"`
    expect acme.statement(volume).json_at("unclaimed") == "500.00"
  })
}
