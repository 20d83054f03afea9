// Scenes about `give_back_needed`: an agreement that has money to give back can't be passed over
// while one that it excludes claims more.
import keys
import server/scenarios
import ./office { Office, agreement, amounts, flat, only, with_server }

with scenarios, Keys, keys.KeyChecks = office.fake_keys()

test "a line that has moved can't be claimed again unless it's given back" {
  with_server(() => {
    acme = Office.open()
    worse = acme.agree(flat(2))
    _ = acme.buy("a", "2026-02-10", [("pumps", 1000)])
    _ = acme.prepare("2026-Q1")

    // Either may be the one that names the other.
    better = acme.agree(flat(5))
    (namer, terms) = each((better, flat(5, [worse])), (worse, flat(2, [better])))
    expect acme.buyer.put(acme.path("/agreements/{namer}"), terms).status() == 204
    refused = acme.prepare_for("2026-Q3", [better])
    expect refused.status() == 409 and refused.text_at("code") == "give_back_needed"
    expect refused.contains("Choose agreement {worse} too.")

    // Nothing was saved, and Q3 hasn't been prepared.
    expect amounts(acme.prepare_for("2026-Q2", [better, worse]))
      == [(worse, "-20.00"), (better, "50.00")]
  })
}

test "lines that fall from a lost tier can be given back first, and claimed later" {
  with_server(() => {
    acme = Office.open()
    better = acme.agree(agreement(percent: 5))
    worse = acme.agree(flat(2, [better]))
    bought = acme.buy("a", "2026-02-10", [("pumps", 1000)])
    _ = acme.prepare("2026-Q1")
    _ = acme.send_back(bought, "r", "2026-05-01", [(1, 100)])
    expect acme.prepare_for("2026-Q2", [worse]).text_at("code") == "give_back_needed"
    expect amounts(acme.prepare_for("2026-Q2", [better])) == [(better, "-50.00")]
    expect amounts(acme.prepare_for("2026-Q2", [worse])) == [(worse, "18.00")]
  })
}

test "money to give back only holds up a positive claim under an agreement that it excludes" {
  with_server(() => {
    acme = Office.open()
    annual = acme.agree(flat(2))
    rival = acme.agree(flat(5, [annual], earns: only("pumps")))
    bought = acme.buy("a", "2026-02-10", [("pumps", 1000), ("valves", 1000)])
    _ = acme.prepare("2026-Q1")
    _ = acme.send_back(bought, "r", "2026-05-01", [(1, 100), (2, 500)])
    unrelated = acme.agree(flat(1))
    expect amounts(acme.prepare_for("2026-Q2", [rival, unrelated]))
      == [(rival, "-5.00"), (unrelated, "14.00")]
    expect amounts(acme.prepare_for("2026-Q2", [rival])) == []
    expect acme.statement(annual).json_at("unclaimed") == "-10.00"
  })
}

test "a give-back can't be passed over, even if only a return caused it" {
  with_server(() => {
    acme = Office.open()
    valves = acme.agree(flat(2, earns: only("valves")))
    pumps = acme.agree(flat(5, [valves], earns: only("pumps")))
    bought = acme.buy("a", "2026-02-01", [("valves", 10_000), ("pumps", 1000)])
    expect amounts(acme.prepare_for("2026-Q1", [valves])) == [(valves, "200.00")]

    _ = acme.send_back(bought, "r", "2026-04-10", [(1, 1)])
    alone = acme.prepare_for("2026-Q2", [pumps])
    expect alone.status() == 409 and alone.text_at("code") == "give_back_needed"
    expect amounts(acme.prepare_for("2026-Q2", [valves, pumps]))
      == [(valves, "-0.02"), (pumps, "50.00")]
  })
}

test "where several have money to give back, the refusal names the first that's passed over" {
  with_server(() => {
    acme = Office.open()
    (a, b) = (acme.agree(flat(1)), acme.agree(flat(2)))
    _ = acme.buy("a", "2026-02-10", [("pumps", 1000)])
    expect amounts(acme.prepare("2026-Q1")) == [(a, "10.00"), (b, "20.00")]

    c = acme.agree(flat(5, [b, a]))
    choices: List<(List<Int>, Int)> = [([c], a), ([c, a], b), ([c, b], a)]
    for (chosen, named) in choices {
      refused = acme.prepare_for("2026-Q2", chosen)
      expect refused.status() == 409 and refused.text_at("code") == "give_back_needed"
      expect refused.contains("Choose agreement {named} too.")
    }

    prepared = acme.prepare_for("2026-Q2", [c, a, b])
    expect amounts(prepared) == [(a, "-10.00"), (b, "-20.00"), (c, "50.00")]
    expect prepared.json_at("total") == "20.00"
  })
}
