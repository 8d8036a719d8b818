import keys
import server/scenarios { anonymous }
import ./scenes { admin, with_server }

with scenarios, Keys, keys.KeyChecks = scenes.test_keys()

test "a provider has a kind, and nobody else does" {
  with_server(() => {
    add = `{"name":"Acorn","role":"provider","provider_kind":"center"}`
    expect admin().post("/accounts", add).status() == 201
    expect anonymous().post("/accounts", add).status() == 401
    expect admin().post("/accounts", add.replace(`"provider",`, `"parent",`)).status() == 400
    expect admin().post("/accounts", `{"name":"Acorn","role":"provider"}`).status() == 400
  })
}
