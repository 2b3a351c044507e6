import keys
import server/scenarios { anonymous }
import ./new_school { NewSchool }
import ./replies { names_in }
import ./school { add_admin, add_instructor, add_learner, admin, with_server, with_token }

with scenarios
with Keys, keys.KeyChecks = school.fake_keys()

test "the first administrator signs in by the token in the settings" {
  with_server(() => {
    expect admin().get("/me").body == `{"id":1,"name":"Administrator","role":"admin"}`
    expect anonymous().get("/me").status() == 401
    expect with_token("eve", "a token that nobody was given").get("/me").status() == 401
  })
}

test "a new ADMIN_TOKEN ends the last one" {
  with_server(() => {
    expect admin().get("/me").status() == 200
    renewed: Str = "the next token for account 1"
    Keys.put("ADMIN_TOKEN", renewed.bytes)
    scenarios.start([])
    expect admin().get("/me").status() == 401
    expect with_token("admin", renewed).get("/me").int_at("id") == 1
  })
}

test "the server starts only if ADMIN_TOKEN has at least 16 bytes" {
  with_server(() => {
    _ = NewSchool()
    scenarios.kill()
    Keys.put("ADMIN_TOKEN", "a".repeat(15).bytes)
    refused = scenarios.run_command("")
    expect refused.exit_code == 2 and refused.stderr.contains("ADMIN_TOKEN")

    Keys.put("ADMIN_TOKEN", "a".repeat(16).bytes)
    scenarios.start([])
    expect with_token("admin", "a".repeat(16)).get("/me").int_at("id") == 1
  })
}

test "only an administrator adds accounts and hands out tokens" {
  with_server(() => {
    ann = add_learner("Ann")
    expect ann.client.get("/me").body == `{"id":2,"name":"Ann","role":"learner"}`

    for person in [ann, add_instructor("Ivy")] {
      expect person.client.post("/accounts", `{"name":"Eve","role":"admin"}`).status() == 403
      expect person.client.post("/accounts/2/token", "").status() == 403
      expect person.client.delete("/accounts/2/token").status() == 403
    }

    expect admin().post("/accounts", `{"name":" ","role":"learner"}`).status() == 400
    expect admin().post("/accounts", `{"name":"Eve","role":"owner"}`).status() == 400
    expect admin().post("/accounts/99/token", "").status() == 404
  })
}

test "a token stops working once it's replaced or revoked" {
  with_server(() => {
    ann = if each(true, false) { add_learner("Ann") } else { add_admin("Ann") }
    renewed = with_token("Ann", admin().post("/accounts/{ann.id}/token", "").text_at("token"))
    expect ann.client.get("/me").status() == 401
    expect renewed.get("/me").status() == 200

    expect admin().delete("/accounts/{ann.id}/token").status() == 204
    expect renewed.get("/me").status() == 401
  })
}

test "nobody issues or revokes a token for account 1" {
  with_server(() => {
    (meg, ivy) = (add_admin("Meg"), add_instructor("Ivy"))
    path: Str = "/accounts/1/token"
    for (client, status) in [
      (meg.client, 409),
      (admin(), 409),
      (ivy.client, 403),
      (anonymous(), 401),
    ] {
      for reply in [client.post(path, ""), client.delete(path)] {
        expect reply.status() == status
        if status != 409 { continue }
        expect reply.text_at("code") == "token_is_setting"
        expect reply.text_at("error").contains("change ADMIN_TOKEN")
      }
    }

    expect admin().get("/me").int_at("id") == 1
  })
}

test "learners and instructors see each other, but not their peers" {
  with_server(() => {
    (ann, ivy) = (add_learner("Ann"), add_instructor("Ivy"))
    _ = (add_learner("Bo"), add_instructor("Jon"))
    expect names_in(ann.client.get("/accounts")) == ["Ann", "Ivy", "Jon"]
    expect names_in(ivy.client.get("/accounts")) == ["Ann", "Ivy", "Bo"]
    expect names_in(ivy.client.get("/accounts?role=instructor")) == ["Ivy"]
    expect names_in(admin().get("/accounts?role=instructor")) == ["Ivy", "Jon"]
  })
}
