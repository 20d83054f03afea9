import keys
import tasks
import server/scenarios
import ./office { Office, agreement, credit, database_refuses, with_server }

with scenarios, Keys, keys.KeyChecks = office.fake_keys()

test "a clerk enters a credit that covers two agreements, once, and deletes it" {
  with_server(() => {
    acme = Office.open()
    (first, second) = (acme.agree(agreement(2025)), acme.agree(agreement(2026)))
    id = acme.receive("c-1", [(first, 10), (second, 0.50)])
    expect acme.get("/credits").text_at("items.0.number") == "C-1"
    expect acme.get("/credits/{id}").json_at("lines.1") == `{"agreement_id":2,"amount":0.50}`
    expect acme.enter("/credits", credit("C-1", [(first, none, 10)])).text_at("code") == "duplicate"
    expect acme.buyer.delete(acme.path("/agreements/{first}")).text_at("code") == "in_use"

    expect acme.clerk.delete(acme.path("/credits/{id}")).status() == 204
    expect acme.get("/credits/{id}").status() == 404
    expect acme.buyer.delete(acme.path("/agreements/{first}")).status() == 204
  })
}

test "a credit has to be for something, under an agreement with its own supplier" {
  with_server(() => {
    acme = Office.open()
    (own, foreign) = (acme.agree(agreement()), acme.with_supplier("bolt").agree(agreement()))
    expect acme.enter("/credits", credit("c", [(own, none, 1), (foreign, none, 1)]))
        .text_at("field")
      == "lines[1].agreement_id"
    expect acme.enter("/credits", credit("c", [(own, none, 0)])).status() == 400
    expect acme.enter("/credits", credit("c", [])).status() == 400
  })
}

test "a credit's agreements are checked before its number is found to be a duplicate" {
  with_server(() => {
    acme = Office.open()
    (own, foreign) = (acme.agree(agreement()), acme.with_supplier("bolt").agree(agreement()))
    _ = acme.receive("c", [(own, 1)])
    refused = acme.enter("/credits", credit("c", [(foreign, none, 1)]))
    expect refused.status() == 400 and refused.text_at("field") == "lines[0].agreement_id"
  })
}

test "a credit can't be dated after tomorrow" {
  with_server(() => {
    acme = Office.open()
    body = credit("c", [(acme.agree(agreement()), none, 1)])
    expect acme.enter("/credits", body.replace("2027-02-01", "2027-03-03")).text_at("field")
      == "date"
    expect acme.enter("/credits", body.replace("2027-02-01", "2027-03-02")).status() == 201
  })
}

test "a credit is only found under its own supplier" {
  with_server(() => {
    acme = Office.open()
    path = "/credits/{acme.receive("c", [(acme.agree(agreement()), 10)])}"
    bolt = acme.with_supplier("bolt")
    expect bolt.get(path).status() == 404 and bolt.get("/credits").int_at("items.size") == 0
    expect bolt.clerk.delete(bolt.path(path)).status() == 404
    expect acme.get(path).status() == 200
  })
}

test "a supplier can't take back more than it credited, even in notes that arrive at once" {
  with_server(() => {
    acme = Office.open()
    id = acme.agree(agreement())
    paid = acme.receive("c", [(id, 10)])
    statuses =
      tasks.map_index(2, i => acme.enter("/credits", credit("d{i}", [(id, none, -6)])).status())
    expect statuses.sorted() == [201, 409]
    expect acme.clerk.delete(acme.path("/credits/{paid}")).status() == 409
    expect acme.enter("/credits", credit("e", [(id, none, money.max_total)])).status() == 409
  })
}

test "a line shows the claim that it names" {
  with_server(() => {
    deal = Office.open().claim_twice()
    body = credit("c", [(deal.agreed, deal.q2, 400), (deal.agreed, none, 1)])
    id = office.added_id(deal.acme.enter("/credits", body))
    expect deal.acme.get("/credits/{id}").json_at("lines")
      == `[{"agreement_id":1,"claim_id":2,"amount":400.00},{"agreement_id":1,"amount":1.00}]`
  })
}

test "a line whose claim is null names none" {
  with_server(() => {
    deal = Office.open().claim_twice()
    body = credit("c", [(deal.agreed, 99, 1)]).replace("99", "null")
    id = office.added_id(deal.acme.enter("/credits", body))
    expect deal.acme.get("/credits/{id}").json_at("lines") == `[{"agreement_id":1,"amount":1.00}]`
  })
}

test "a line can only name a positive claim of its own agreement" {
  with_server(() => {
    deal = Office.open().claim_twice()
    acme = deal.acme
    foreign = acme.with_supplier("bolt").claim_twice().q1
    _ = acme.send_back(deal.second_invoice, "r", "2026-08-01", [(1, 5000)])
    negative = acme.prepare("2026-Q3").int_at("claims.0.id")
    other = acme.agree(agreement())
    for (agreed, named) in [
      (other, deal.q1),
      (deal.agreed, foreign),
      (deal.agreed, negative),
      (deal.agreed, 99),
    ] {
      body = credit("c", [(deal.agreed, deal.q1, 5), (agreed, named, 5)])
      reply = acme.enter("/credits", body)
      expect reply.status() == 400 and reply.text_at("field") == "lines[1].claim_id"
    }

    expect acme.get("/credits").int_at("items.size") == 0

    _ = acme.receive("c", [(other, 5)])
    expect database_refuses("update credit_line set claim_id = {deal.q1}")
  })
}

test "the lines that name a claim can't add up to less than zero, even if they arrive at once" {
  with_server(() => {
    deal = Office.open().claim_twice()
    _ = deal.receive("ample", 500)
    paid = deal.receive("c", 10, names: deal.q2)
    expect deal.credit("d", -0.01, names: deal.q1).status() == 409
    statuses = tasks.map_index(2, i => deal.credit("d{i}", -6, names: deal.q2).status())
    expect statuses.sorted() == [201, 409]
    expect deal.delete_credit(paid) == 409

    // It's their sum that counts, and not their order.
    even = credit("e", [(deal.agreed, deal.q1, -5), (deal.agreed, deal.q1, 5)])
    expect deal.acme.enter("/credits", even).status() == 201
  })
}

test "a credit pays the claim that it names, and any excess pays the oldest" {
  with_server(() => {
    deal = Office.open().claim_twice()
    named = deal.receive("a", 400, names: deal.q2)
    expect deal.parts() == "(0 0 0 200) (0 400 0 0)"

    expect deal.delete_credit(named) == 204
    unnamed = deal.receive("b", 400)
    expect deal.parts() == "(0 200 0 0) (0 200 0 200)"

    expect deal.delete_credit(unnamed) == 204
    _ = deal.receive("c", 450, names: deal.q2)
    expect deal.parts() == "(0 50 0 150) (0 400 0 0)"
  })
}

test "money that's taken back comes out of the pool, and then out of named payments" {
  with_server(() => {
    deal = Office.open().claim_twice()
    first = deal.receive("a", 400, names: deal.q2)
    _ = deal.receive("b", 100)
    _ = deal.receive("c", -150)
    expect deal.parts() == "(0 0 0 200) (0 350 0 50)"

    expect deal.credit("d", -0.01, names: deal.q1).status() == 409
    _ = deal.receive("d", -100, names: deal.q2)
    expect deal.parts() == "(0 0 0 200) (0 250 0 150)"

    _ = deal.receive("e", 500)
    expect deal.parts() == "(0 200 0 0) (0 400 0 0)"
    expect deal.statement().json_at("unmatched_credit") == "150.00"
    expect deal.delete_credit(first) == 409
  })
}

test "lines that name a claim may add up to more than any total, if others offset them" {
  with_server(() => {
    deal = Office.open().claim_twice()
    (up, down) = (money.max_total, -money.max_total)
    for number in ["a", "b"] {
      body = credit(number, [(deal.agreed, deal.q2, up), (deal.agreed, none, down)])
      expect deal.acme.enter("/credits", body).status() == 201
    }

    _ = deal.receive("c", 450)
    expect deal.parts() == "(0 50 0 150) (0 400 0 0)"
  })
}
