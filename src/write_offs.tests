import keys
import tasks
import server/scenarios
import ./office { Office, admin, database_refuses, figures, hire, with_server, write_off }

with scenarios, Keys, keys.KeyChecks = office.fake_keys()

test "a write-off shows what was entered, by whom and when, until a manager deletes it" {
  with_server(() => {
    deal = Office.open().claim_twice()
    acme = deal.acme
    body = write_off(deal.q2, 0.50, reason: " Agreed by phone ")
    id = office.added_id(hire("max", "manager").post(acme.path("/write-offs"), body))
    shown = acme.get("/write-offs/{id}").body
    expect shown
      == `{"id":1,"claim_id":2,"amount":0.50,"reason":" Agreed by phone ","account_id":5,"date":"2027-03-01"}`
    expect acme.get("/write-offs").json_at("items") == "[{shown}]"

    expect deal.acme.delete_write_off(id) == 204
    expect acme.get("/write-offs/{id}").status() == 404 and deal.acme.delete_write_off(id) == 404
  })
}

test "a write-off is only found under its own supplier" {
  with_server(() => {
    deal = Office.open().claim_twice()
    id = office.added_id(deal.acme.write_off(deal.q1, 1))
    other = deal.acme.with_supplier("bolt").claim_twice()
    expect other.acme.get("/write-offs/{id}").status() == 404
      and other.acme.delete_write_off(id) == 404
    expect other.acme.get("/write-offs").int_at("items.size") == 0
    expect deal.acme.get("/write-offs/{id}").status() == 200

    expect deal.acme.manager.get("/suppliers/99/write-offs").status() == 404
    expect deal.acme.manager.post("/suppliers/99/write-offs", write_off(deal.q1, 1)).status() == 404
  })
}

test "a write-off needs an amount, a reason and one of its supplier's claims" {
  with_server(() => {
    deal = Office.open().claim_twice()
    foreign = deal.acme.with_supplier("bolt").claim_twice().q1
    for (body, field) in [
      (write_off(deal.q1, 0), "amount"),
      (write_off(deal.q1, -1), "amount"),
      (write_off(deal.q1, 1, reason: " \u{a0}"), "reason"),
      (write_off(deal.q1, 1, reason: "é".repeat(201)), "reason"),
      (write_off(foreign, 1), "claim_id"),
      (write_off(99, 1), "claim_id"),
    ] {
      reply = deal.acme.manager.post(deal.acme.path("/write-offs"), body)
      expect reply.status() == 400 and reply.text_at("field") == field
    }

    longest = write_off(deal.q1, 1, reason: "é".repeat(200))
    expect deal.acme.manager.post(deal.acme.path("/write-offs"), longest).status() == 201
  })
}

test "only a manager writes off, and only what's outstanding" {
  with_server(() => {
    deal = Office.open().claim_twice()
    acme = deal.acme
    _ = deal.receive("c", 150, names: each(some(deal.q1), none))
    expect deal.acme.write_off(deal.q1, 50.01).status() == 409
    expect deal.acme.write_off(deal.q1, money.max_total + 1).status() == 409
    id = office.added_id(deal.acme.write_off(deal.q1, 50))
    for caller in [acme.buyer, acme.clerk, admin()] {
      expect caller.post(acme.path("/write-offs"), write_off(deal.q2, 50)).status() == 403
      expect caller.delete(acme.path("/write-offs/{id}")).status() == 403
    }

    expect deal.parts() == "(0 150 50 0) (0 0 0 400)"
    expect deal.acme.write_off(deal.q1, 0.01).status() == 409
  })
}

test "a late payment lowers what's written off, and deleting it brings that back" {
  with_server(() => {
    deal = Office.open().claim_twice()
    _ = deal.receive("a", 150, names: deal.q1)
    expect deal.acme.write_off(deal.q1, 50).status() == 201
    late = deal.receive("b", 430)
    expect deal.parts() == "(0 180 20 0) (0 400 0 0)"

    later = deal.receive("c", 40)
    expect deal.parts() == "(0 200 0 0) (0 400 0 0)"
    expect deal.statement().json_at("unmatched_credit") == "20.00"
    expect deal.statement().json_at("overpaid") == "20.00"
    expect deal.acme.get("/write-offs").json_at("items.0.amount") == "50.00"

    expect deal.delete_credit(later) == 204 and deal.delete_credit(late) == 204
    expect deal.parts() == "(0 150 50 0) (0 0 0 400)"
  })
}

test "managers who write off at once can't give up more than is outstanding" {
  with_server(() => {
    deal = Office.open().claim_twice()
    expect tasks.map_index(2, _ => deal.acme.write_off(deal.q1, 150).status()).sorted()
      == [201, 409]
    expect deal.parts() == "(0 0 150 50) (0 0 0 400)"

    // These two would fit the claim, so only the supplier's lock keeps them apart.
    _ = deal.receive("c", 300, names: deal.q2)
    expect tasks.map_index(2, _ => deal.acme.write_off(deal.q2, 60).status()).sorted() == [201, 409]
    expect deal.parts() == "(0 0 150 50) (0 300 60 40)"
  })
}

test "the database itself refuses write-offs that exceed their claim, or are another supplier's" {
  with_server(() => {
    deal = Office.open().claim_twice()
    other = deal.acme.with_supplier("bolt")
    expect deal.acme.write_off(deal.q1, 1).status() == 201
    expect database_refuses("update write_off set amount = 200.01")
    expect database_refuses("update write_off set amount = 0")
    expect database_refuses("update write_off set supplier_id = {other.supplier}")
    expect not database_refuses("update write_off set amount = 200")
  })
}

test "a write-off settles a short payment, and isn't claimed again" {
  with_server(() => {
    deal = Office.open().claim_twice()
    acme = deal.acme
    _ = deal.receive("a", 150, names: deal.q1)
    id = office.added_id(acme.write_off(deal.q1, 50))
    expect figures(deal.statement(), "", ["earned", "claimed", "credited", "written_off", "unpaid"])
      == "600.00 600.00 150.00 50.00 400.00"
    for path in ["items.0.", "items.0.agreements.0."] {
      expect figures(acme.manager.get("/reports/unpaid"), path, ["written_off", "unpaid"])
        == "50.00 400.00"
    }

    _ = deal.receive("b", 400)
    expect deal.parts() == "(0 150 50 0) (0 400 0 0)"
    settled = acme.manager.get("/reports/unpaid")
    expect figures(settled, "items.0.", ["written_off", "unpaid", "agreements"]) == "50.00 0.00 []"
    expect acme.prepare("2026-Q3").json_at("claims") == "[]"

    expect acme.delete_write_off(id) == 204
    expect acme.manager.get("/reports/unpaid").json_at("items.0.agreements.0.unpaid") == "50.00"
  })
}

test "negative claims move payments on to later claims, and on to what was written off" {
  with_server(() => {
    deal = Office.open().claim_twice()
    acme = deal.acme
    _ = deal.receive("a", 200, names: deal.q1)
    expect acme.write_off(deal.q2, 100).status() == 201
    _ = acme.send_back(deal.second_invoice, "r", "2026-08-01", [(1, 5000)])
    expect deal.statement().json_at("unpaid") == "200.00"
    expect acme.manager.get("/reports/ageing").json_at("items.0.outstanding") == "300.00"

    third = acme.prepare("2026-Q3")
    expect third.json_at("total") == "-100.00"
    expect deal.parts() == "(100 100 0 0) (0 100 100 200)"
    negative = third.int_at("claims.0.id")
    expect deal.credit("b", 1, names: negative).status() == 400
    expect acme.write_off(negative, 1).status() == 409

    _ = acme.send_back(deal.second_invoice, "s", "2026-08-01", [(1, 15_000)])
    expect acme.prepare("2026-Q3").json_at("total") == "-300.00"
    expect deal.parts() == "(200 0 0 0) (200 200 0 0)"
    expect acme.manager.get("/reports/unpaid").json_at("items.0.agreements") == "[]"
  })
}

test "a write-off doesn't follow money that's given back and earned again" {
  with_server(() => {
    deal = Office.open().claim_twice()
    acme = deal.acme
    expect acme.write_off(deal.q1, 200).status() == 201

    // These are Q2's goods, but it's Q1's claim that's canceled.
    _ = acme.send_back(deal.second_invoice, "r", "2026-08-01", [(1, 10_000)])
    expect acme.prepare("2026-Q3").json_at("total") == "-200.00"
    expect deal.parts() == "(200 0 0 0) (0 0 0 400)"

    _ = acme.buy("c", "2026-11-10", [("pumps", 10_000)])
    expect acme.prepare("2026-Q4").json_at("total") == "200.00"
    expect figures(deal.statement(), "", ["written_off", "claims.3.outstanding"]) == "0.00 200.00"
  })
}
