// Scenes about the server as a whole. Those about one kind of record are beside its module.
import server/scenarios { anonymous }
import ./office { admin, hire, with_server }

with scenarios, Keys, KeyChecks = office.fake_keys()

test "only an admin hands out tokens, and a replaced or revoked one stops working" {
  with_server(() => {
    ann = hire("ann", "manager")
    expect ann.get("/suppliers").status() == 200 and anonymous().get("/suppliers").status() == 401
    expect ann.post("/accounts/2/token", "").status() == 403
    expect admin().post("/accounts/2/token", "").status() == 201
    expect ann.get("/suppliers").status() == 401

    bo = hire("bo", "clerk")
    expect admin().get("/accounts").json_at("items.2") == `{"id":3,"name":"bo","role":"clerk"}`
    expect admin().delete("/accounts/3/token").status() == 204
    expect bo.get("/suppliers").status() == 401
  })
}
