// Scenes in which agreements that exclude each other want the same lines.
import json
import keys
import server/scenarios
import ./money { Money }
import ./office { Office, agreement, amounts, flat, with_server }

with scenarios, Keys, keys.KeyChecks = office.fake_keys()

fn on_excess(percent: Int, over: Int, excludes: [Int] = []) -> Text {
  agreement(basis: "excess", threshold: over, percent: percent, excludes: excludes)
}

// Enters 5% on the excess over 100,000, and then a flat 2% that excludes it.
fn promotion_and_annual(acme: Office) -> (Int, Int) {
  promotion = acme.agree(on_excess(5, 100_000))
  (promotion, acme.agree(flat(2, [promotion])))
}

fn spend(acme: Office, number: Str, amount: Money) {
  _ = acme.buy(number, "2026-02-10", [("pumps", amount)])
}

fn earned(acme: Office, ids: [Int]) -> List<Text> {
  ids.map(id => acme.statement(id).json_at("earned"))
}

fn verdicts(acme: Office, id: Int, through: Str = "") -> List<Text> {
  lines = acme.get("/agreements/{id}/lines?through={through}")
  List.filled_by(lines.int_at("items.size"), at => lines.json_at("items.{at}.verdict"))
}

fn lost_to(id: Int) -> Text { json.object().put("lost_to", id).finish() }

test "the cent that reaches a promotion's threshold doesn't wipe out a better rebate" {
  with_server(() => {
    acme = Office.open()
    (promotion, annual) = promotion_and_annual(acme)
    spend(acme, "a", 99_999.99)
    expect earned(acme, [promotion, annual]) == ["0.00", "2000.00"]

    spend(acme, "b", 0.01)
    expect earned(acme, [promotion, annual]) == ["0.00", "2000.00"]
    expect acme.statement(promotion).json_at("tier.threshold") == "100000.00"
    expect verdicts(acme, promotion) == [lost_to(annual), lost_to(annual)]
  })
}

test "lines move at the very cent that makes the other rate higher" {
  with_server(() => {
    acme = Office.open()
    (promotion, annual) = promotion_and_annual(acme)
    spend(acme, "a", 166_666.66)
    expect earned(acme, [promotion, annual]) == ["0.00", "3333.33"]

    spend(acme, "b", 0.01)
    expect earned(acme, [promotion, annual]) == ["3333.33", "0.00"]
    expect verdicts(acme, annual) == [lost_to(promotion), lost_to(promotion)]
  })
}

test "a claim, or a list of lines through a day, takes its rates from what was bought by then" {
  with_server(() => {
    acme = Office.open()
    (promotion, annual) = promotion_and_annual(acme)
    spend(acme, "a", 100_000)
    in_may = acme.buy("b", "2026-05-10", [("pumps", 100_000)])
    expect amounts(acme.prepare("2026-Q1")) == [(annual, "2000.00")]
    expect verdicts(acme, promotion, "2026-03-31") == [lost_to(annual)]
    expect verdicts(acme, promotion) == [`"earns"`, `"earns"`]

    second = acme.prepare("2026-Q2")
    expect amounts(second) == [(promotion, "5000.00"), (annual, "-2000.00")]
    expect second.json_at("total") == "3000.00"

    _ = acme.send_back(in_may, "r", "2026-08-01", [(1, 100_000)])
    expect amounts(acme.prepare("2026-Q3")) == [(promotion, "-5000.00"), (annual, "2000.00")]
  })
}

test "on equal rates, the agreement that was entered first earns" {
  is_flat_first = each(true, false)
  with_server(() => {
    acme = Office.open()
    first = acme.agree(if is_flat_first { flat(2) } else { on_excess(4, 50_000) })
    second =
      acme.agree(if is_flat_first { on_excess(4, 50_000, [first]) } else { flat(2, [first]) })
    spend(acme, "a", 100_000)
    expect earned(acme, [first, second]) == ["2000.00", "0.00"]
  })
}

test "the higher rate earns, unless the other has a higher priority" {
  with_server(() => {
    acme = Office.open()
    low = acme.agree(flat(2))
    high = acme.agree(flat(5, [low]))
    spend(acme, "a", 100_000)
    expect earned(acme, [low, high]) == ["0.00", "5000.00"]

    expect acme.buyer.put(acme.path("/agreements/{low}"), flat(2, priority: 1)).status() == 204
    expect earned(acme, [low, high]) == ["2000.00", "0.00"]
  })
}

test "agreements are compared singly, even if two would pay more together" {
  with_server(() => {
    acme = Office.open()
    pair = [acme.agree(flat(3)), acme.agree(flat(3))]
    high = acme.agree(flat(5, pair))
    spend(acme, "a", 100_000)
    expect earned(acme, [pair[0], pair[1], high]) == ["0.00", "0.00", "5000.00"]
  })
}

test "an agreement that's passed over still takes its lines" {
  with_server(() => {
    acme = Office.open()
    worse = acme.agree(flat(2))
    better = acme.agree(flat(5, [worse]))
    spend(acme, "a", 1000)
    expect amounts(acme.prepare_for("2026-Q1", [worse])) == []
    expect earned(acme, [worse, better]) == ["0.00", "50.00"]
    expect amounts(acme.prepare_for("2026-Q1", [better])) == [(better, "50.00")]
  })
}
