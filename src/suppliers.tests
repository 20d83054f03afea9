import keys
import server/scenarios
import ./office { hire, with_server }

with scenarios, Keys, keys.KeyChecks = office.fake_keys()

test "a buyer adds a supplier once, however its code is spelled" {
  with_server(() => {
    (buyer, clerk) = (hire("ann", "buyer"), hire("bo", "clerk"))
    expect clerk.post("/suppliers", `{"code":"acme","name":"Acme"}`).status() == 403
    expect buyer.post("/suppliers", `{"code":"acme","name":"Acme"}`).status() == 201
    expect buyer.post("/suppliers", `{"code":" Acme","name":"Acme Ltd"}`).status() == 409
    expect clerk.get("/suppliers").json_at("items") == `[{"id":1,"code":"ACME","name":"Acme"}]`
  })
}
