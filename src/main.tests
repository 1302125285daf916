// These tests run the real server on a simulated network, disk and clock, starting on 2027-03-01.
import json
import server/scenarios { TestClient, anonymous, as_user, kill, start }

const admin_token = "a-long-token-for-the-tests"

fn with_server(scene: fn()) {
  scenarios.run(main, settings: ["ADMIN_TOKENS=root:{admin_token}"], scene)
}

fn bearer(name: Str, token: Str) -> TestClient {
  as_user(name).with_header("authorization", "Bearer {token}")
}

fn admin() -> TestClient { bearer("root", admin_token) }

fn new_key(name: Str, role: Str, branches: List<Text>) -> TestClient {
  body = json.object().put("name", name).put("role", role).put("branches", branches).finish()
  bearer(name, admin().post("/keys", body).text_at("token"))
}

fn new_agent() -> TestClient { new_key("scanner", "agent", []) }
fn new_owner(branch: Str) -> TestClient { new_key("owner", "owner", [branch]) }

test "a key outlasts a crash, and works until it's revoked" with scenarios {
  with_server(() => {
    issued = admin().post("/keys", `{"name":"Ann","role":"owner","branches":["/eng"]}`)
    ann = bearer("ann", issued.text_at("token"))
    kill()
    start([])

    listed = admin().get("/keys")
    expect listed.json_at("keys.0.branches") == `["/eng"]`
    expect not listed.contains(issued.text_at("token"))
    expect ann.get("/keys").status() == 403

    expect admin().delete("/keys/{issued.text_at("id")}").status() == 204
    expect admin().delete("/keys/{issued.text_at("id")}").status() == 404
    expect ann.get("/keys").status() == 401
  })
}

test "only administrators issue keys" with scenarios {
  with_server(() => {
    body = `{"name":"spare","role":"agent"}`
    expect anonymous().post("/keys", body).status() == 401
    expect new_agent().post("/keys", body).status() == 403
    expect new_owner("/").post("/keys", body).status() == 403
  })
}

test "a key that makes no sense is refused" with scenarios {
  with_server(() => {
    for body in [
      `{"name":"a","role":"admin"}`,
      `{"name":"a","role":"owner"}`,
      `{"name":"a","role":"owner","branches":["/eng/../hr"]}`,
      `{"name":"a","role":"agent","branches":["/eng"]}`,
    ] {
      expect admin().post("/keys", body).status() == 400
    }
  })
}
