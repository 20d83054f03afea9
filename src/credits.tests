import keys
import tasks
import server/scenarios
import ./office { Office, agreement, credit, with_server }

with scenarios, Keys, keys.KeyChecks = office.fake_keys()

test "a clerk enters a credit that covers two agreements, once, and deletes it" {
  with_server(() => {
    acme = Office.open()
    (first, second) = (acme.agree(agreement(2025)), acme.agree(agreement(2026)))
    id = acme.receive("c-1", [(first, 10), (second, 0.50)])
    expect acme.get("/credits").text_at("items.0.number") == "C-1"
    expect acme.get("/credits/{id}").json_at("lines.1") == `{"agreement_id":2,"amount":0.50}`
    expect acme.enter("/credits", credit("C-1", [(first, 10)])).text_at("code") == "duplicate"
    expect acme.buyer.delete(acme.path("/agreements/{first}")).text_at("code") == "in_use"

    expect acme.clerk.delete(acme.path("/credits/{id}")).status() == 204
    expect acme.get("/credits/{id}").status() == 404
    expect acme.buyer.delete(acme.path("/agreements/{first}")).status() == 204
  })
}

test "a credit has to be for something, under an agreement with its own supplier" {
  with_server(() => {
    acme = Office.open()
    (own, foreign) = (acme.agree(agreement()), acme.with_supplier("bolt").agree(agreement()))
    expect acme.enter("/credits", credit("c", [(own, 1), (foreign, 1)])).text_at("field")
      == "lines[1].agreement_id"
    expect acme.enter("/credits", credit("c", [(own, 0)])).status() == 400
    expect acme.enter("/credits", credit("c", [])).status() == 400
  })
}

test "a credit can't be dated after tomorrow" {
  with_server(() => {
    acme = Office.open()
    body = credit("c", [(acme.agree(agreement()), 1)])
    expect acme.enter("/credits", body.replace("2027-02-01", "2027-03-03")).text_at("field")
      == "date"
    expect acme.enter("/credits", body.replace("2027-02-01", "2027-03-02")).status() == 201
  })
}

test "a credit is only found under its own supplier" {
  with_server(() => {
    acme = Office.open()
    path = "/credits/{acme.receive("c", [(acme.agree(agreement()), 10)])}"
    bolt = acme.with_supplier("bolt")
    expect bolt.get(path).status() == 404 and bolt.get("/credits").int_at("items.size") == 0
    expect bolt.clerk.delete(bolt.path(path)).status() == 404
    expect acme.get(path).status() == 200
  })
}

test "a supplier can't take back more than it credited, even in notes that arrive at once" {
  with_server(() => {
    acme = Office.open()
    id = acme.agree(agreement())
    paid = acme.receive("c", [(id, 10)])
    statuses = tasks.map_index(2, i => acme.enter("/credits", credit("d{i}", [(id, -6)])).status())
    expect statuses.sorted() == [201, 409]
    expect acme.clerk.delete(acme.path("/credits/{paid}")).status() == 409
    expect acme.enter("/credits", credit("e", [(id, money.max_total)])).status() == 409
  })
}
