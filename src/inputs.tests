// A request has a field or a query parameter that its route doesn't take.
import keys
import server/scenarios { Reply }
import ./school { admin, sign, with_server }
import ./small_school { SmallSchool, token_path }

with scenarios
with Keys, keys.KeyChecks = school.fake_keys()

fn status_of(lesson: Int) -> Text { admin().get("/lessons/{lesson}").text_at("status") }

test "saying no doesn't sign a lesson" {
  with_server(() => {
    town = SmallSchool()
    path = "/lessons/{town.pending}/sign"
    for body in [`{"agree":false}`, "no", "[]"] {
      expect town.bo.client.post(path, body).status() == 400
    }

    expect status_of(town.pending) == "pending"
    expect town.bo.client.post(path, `{}`).status() == 200
    expect status_of(town.pending) == "cosigned"
    for kind in scenarios.BodyType.all {
      expect town.bo.client.post(path, "", kind).status() == 200
    }
  })
}

test "asking for a dry run doesn't issue a certificate" {
  with_server(() => {
    town = SmallSchool()
    _ = sign(town.bo, town.pending)
    path = "/learners/{town.bo.id}/certificates"
    expect admin().post(path, `{"dry_run":true}`).status() == 400
    expect town.bo.client.get("/certificates").int_at("items.size") == 0
    expect admin().post(path, "").status() == 201
  })
}

test "giving a token an expiry doesn't replace or revoke it" {
  with_server(() => {
    ivy = SmallSchool().ivy
    reply = admin().call(each("POST", "DELETE"), token_path(ivy), `{"expires":"2027-02-01"}`)
    expect reply.status() == 400
    expect ivy.client.get("/me").status() == 200
  })
}
