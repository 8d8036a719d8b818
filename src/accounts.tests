import keys { KeyChecks }
import server/scenarios { anonymous }
import ./scenes { add_person, admin, with_server }

with scenarios, Keys, KeyChecks = scenes.test_keys()

test "a provider has a kind, and nobody else does" {
  with_server(() => {
    add = `{"name":"Acorn","role":"provider","provider_kind":"center"}`
    expect admin().post("/accounts", add).status() == 201
    expect anonymous().post("/accounts", add).status() == 401
    expect admin().post("/accounts", add.replace(`"provider",`, `"parent",`)).status() == 400
    expect admin().post("/accounts", `{"name":"Acorn","role":"provider"}`).status() == 400
  })
}

test "only an admin hands out tokens, and only staff list accounts" {
  with_server(() => {
    (ann, worker) = (add_person("ann", :parent), add_person("wanda", :caseworker))
    expect worker.client.post("/accounts/{ann.id}/token", "").status() == 403
    expect worker.client.get("/accounts").text_at("items.1.name") == "ann"
    expect ann.client.get("/accounts").status() == 403
  })
}

test "a token stops working once it's replaced or revoked" {
  with_server(() => {
    (wanda, will) = (add_person("wanda", :caseworker), add_person("will", :caseworker))
    expect admin().post("/accounts/{wanda.id}/token", "").status() == 201
    expect admin().delete("/accounts/{will.id}/token").status() == 204
    for worker in [wanda, will] { expect worker.client.get("/accounts").status() == 401 }
  })
}
