// Issuing and revoking keys.
import server/scenarios { anonymous, kill, start }
import /src/main { with_server }
import ./client { admin, bearer, new_agent, new_owner }

test "a key outlasts a crash, and works until it's revoked" with scenarios {
  with_server(() => {
    issued = admin().post("/keys", `{"name":"Ann","role":"owner","branches":["/eng"]}`)
    ann = bearer("ann", issued.text_at("token"))
    kill()
    start([])

    listed = admin().get("/keys")
    expect listed.json_at("keys.0.branches") == `["/eng"]`
    expect not listed.contains(issued.text_at("token"))
    expect ann.get("/keys").status() == 403

    expect admin().delete("/keys/{issued.text_at("id")}").status() == 204
    expect admin().delete("/keys/{issued.text_at("id")}").status() == 404
    expect ann.get("/keys").status() == 401
  })
}

test "only administrators issue keys" with scenarios {
  with_server(() => {
    body = `{"name":"spare","role":"agent"}`
    expect anonymous().post("/keys", body).status() == 401
    expect new_agent().post("/keys", body).status() == 403
    expect new_owner("/").post("/keys", body).status() == 403
  })
}

test "a key that makes no sense is refused" with scenarios {
  with_server(() => {
    for body in [
      `{"name":"a","role":"admin"}`,
      `{"name":"a","role":"owner"}`,
      `{"name":"a","role":"owner","branches":["/eng/../hr"]}`,
      `{"name":"a","role":"agent","branches":["/eng"]}`,
    ] {
      expect admin().post("/keys", body).status() == 400
    }
  })
}
