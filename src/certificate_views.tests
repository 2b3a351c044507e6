import json
import keys
import server/scenarios { anonymous, fill_in_path, served_routes }
import ./denver
import ./replies { ids_in }
import ./school { add_learner, admin, certify, set_requirements, verify, with_server }

with scenarios
with Keys, keys.KeyChecks = school.fake_keys()

test "only its learner and the administrators can read or list a certificate" {
  with_server(() => {
    given = denver.open()
    issued = certify(given.ann)
    path = "/certificates/{issued.int_at("id")}"
    for client in [given.ann.client, admin()] {
      expect client.get(path).body == issued.body
      expect ids_in(client.get("/certificates")) == [issued.int_at("id")]
    }

    for person in [given.ivy, add_learner("Bo")] {
      expect person.client.get(path).status() == 404
      expect person.client.get("/certificates").body == `{"items":[]}`
      expect person.client.get("/certificates?learner_id={given.ann.id}").body == `{"items":[]}`
    }

    expect anonymous().get(path).status() == 401
    expect anonymous().get("/certificates").status() == 401
  })
}

test "certificates are listed newest first, in pages, without their hours and lessons" {
  with_server(() => {
    _ = set_requirements(0, 0, 60)
    learners = [add_learner("Ann"), add_learner("Bo"), add_learner("Cy")]
    issued = [1, 2, 0].map(which => certify(learners[which]))

    first = admin().get("/certificates?limit=2")
    expect ids_in(first) == [3, 2]
    expect ids_in(admin().get("/certificates?after={first.text_at("next")}")) == [1]
    expect first.json_at("items.0") == issued[2].body.cut_text(`,"hours"`).0 + "}"
    expect ids_in(admin().get("/certificates?learner_id={learners[1].id}")) == [1]
  })
}

test "an office needs only the code, in capitals or small letters, and is told five things" {
  with_server(() => {
    issued = certify(denver.open().ann)
    code = issued.text_at("code")
    expect verify(issued).body
      == `{"learner_name":"Ann","issued_at":`
        + issued.json_at("issued_at")
        + `,"requirements":{"total_hours":3,"night_hours":1,"daily_cap_minutes":120}`
        + `,"status":"valid","withdrawn_at":null}`
    expect anonymous().get("/verify/{code.lower_ascii()}").body == verify(issued).body
    expect verify(issued).header("cache-control").contains("no-store")

    changed = code[..19] + if code.ends_with("A") { "B" } else { "A" }
    wrong_codes: List<Text> = [
      changed,
      "{issued.int_at("id")}",
      code[..19],
      "{code}A",
      "%25",
      "%C3%A9",
    ]
    for wrong in wrong_codes { expect anonymous().get("/verify/{wrong}").status() == 404 }
  })
}

test "an office is told the name on the certificate, whatever its characters" {
  with_server(() => {
    _ = set_requirements(0, 0, 60)
    names: List<Text> = [`Ann "Nan" O'Neil`, `\u0000 \`, " Zoë\t李\n🚗 ", "null", "é".repeat(200)]
    for name in names {
      id = admin()
        .post("/accounts", json.object().put("name", name).put("role", "learner").finish())
        .int_at("id")
      expect verify(admin().post("/learners/{id}/certificates", "")).text_at("learner_name") == name
    }
  })
}

test "an office is told the name that was certified, and not the account's" {
  with_server(() => {
    ann = denver.open().ann
    issued = certify(ann)
    expect school.rename(admin(), "/accounts/{ann.id}", "Eve").status() == 200
    expect verify(issued).text_at("learner_name") == "Ann"
  })
}

// This finds each route by itself, including any that's added later. It doesn't use two_worlds,
// which would hand the code to the outsiders.
test "without its code, no read tells an outsider that there's a certificate" {
  with_server(() => {
    given = denver.open()
    outsiders = [given.ivy.client, add_learner("Bo").client, anonymous()]
    var paths = List<Text>()
    for (method, pattern) in served_routes() {
      if method == "GET" {
        paths.append(fill_in_path(pattern, ["1", "{given.ann.id}", "Ann"]))
      }
    }

    earlier = outsiders.flat_map(client => paths.map(path => client.get(path).body))
    expect certify(given.ann).int_at("id") == 1
    expect outsiders.flat_map(client => paths.map(path => client.get(path).body)) == earlier
    expect paths.filter(path => anonymous().get(path).status() is not 401 | 404) == ["/healthz"]
  })
}
