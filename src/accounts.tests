import keys
import server/scenarios { anonymous }
import ./school { admin, with_server, with_token }

with scenarios
with Keys, keys.KeyChecks = school.fake_keys()

test "the first administrator signs in by the token in the settings" {
  with_server(() => {
    expect admin().get("/me").body == `{"id":1,"name":"Administrator","role":"admin"}`
    expect anonymous().get("/me").status() == 401
    expect with_token("eve", "a token that nobody was given").get("/me").status() == 401
  })
}
