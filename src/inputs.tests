// A request has a field or a query parameter that its route doesn't take.
import keys
import server/scenarios { TestClient, anonymous, served_routes }
import ./new_school { NewSchool }
import ./replies { ids_in, refusal }
import ./school { admin, sign, with_server, with_token }
import ./small_school { SmallSchool, all_rows, token_path }

with scenarios
with Keys, keys.KeyChecks = school.fake_keys()

const content_types: List<scenarios.BodyType> = [:json, :form, :text, :bytes]

fn status_of(lesson: Int) -> Text { admin().get("/lessons/{lesson}").text_at("status") }

test "saying no doesn't sign a lesson" {
  with_server(() => {
    given = SmallSchool()
    path = "/lessons/{given.pending}/sign"
    for body in [`{"agree":false}`, "no", "[]"] {
      expect given.bo.client.post(path, body).status() == 400
    }

    expect status_of(given.pending) == "pending"
    expect given.bo.client.post(path, `{}`).status() == 200
    expect status_of(given.pending) == "cosigned"
    for kind in content_types { expect given.bo.client.post(path, "", kind).status() == 200 }
  })
}

test "asking for a dry run doesn't issue a certificate" {
  with_server(() => {
    given = SmallSchool()
    _ = sign(given.bo, given.pending)
    path = "/learners/{given.bo.id}/certificates"
    expect admin().post(path, `{"dry_run":true}`).status() == 400
    expect given.bo.client.get("/certificates").int_at("items.size") == 0
    expect admin().post(path, "").status() == 201
  })
}

test "giving a token an expiry doesn't replace or revoke it" {
  with_server(() => {
    ivy = SmallSchool().ivy
    reply = admin().call(each("POST", "DELETE"), token_path(ivy), `{"expires":"2027-02-01"}`)
    expect reply.status() == 400
    expect ivy.client.get("/me").status() == 200
  })
}

// `body` is a JSON object that the route takes.
fn with_unknown_field(body: Str) -> List<Text> {
  if body == `{}` { return [`{"dry_run":true}`, `{"agree":null}`, `{"":{}}`] }
  [`{"dry_run":true,` + body[1..], body.replace("}", `,"agree":null}`)]
}

test "no route saves anything from a body that it doesn't wholly understand" {
  set_time_limit(5m)
  with_server(() => {
    writes = SmallSchool().writes()
    rows = all_rows()
    for write in writes {
      others: List<Text> = [
        "null",
        "false",
        "0",
        `"{}"`,
        "[]",
        `[{}]`,
        " ",
        `{`,
        "agree=false",
        write.body + `{}`,
      ]
      for body in with_unknown_field(write.body) + others {
        for kind in content_types {
          expect write.caller.client.call(write.method, write.path, body, kind).status() == 400
        }

        expect anonymous().call(write.method, write.path, body).status() == 401
      }
    }

    expect all_rows() == rows
  })
}

test "a refused body doesn't tell whether someone else's lesson or certificate exists" {
  with_server(() => {
    given = SmallSchool()
    for (pattern, id) in [
      ("/lessons/:id/sign", given.cosigned),
      ("/learners/:id/certificates", given.ann.id),
    ] {
      replies = [id, 99].map(each => {
        given.bo.client.post(pattern.replace(":id", "{each}"), `{"agree":false}`)
      })

      expect (replies[0].status(), replies[0].body) == (replies[1].status(), replies[1].body)
    }
  })
}

test "a mistyped filter or option is refused" {
  with_server(() => {
    given = SmallSchool()
    requests: List<(Text, Text)> = [
      ("GET", "/certificates?learner={given.bo.id}"),
      ("GET", "/lessons?status=pending&learner="),
      ("GET", "/reports/night-shortfall?instructor_id=1"),
      ("GET", "/learners/{given.ann.id}/hours?to=2026-12-01"),
      ("GET", "/locations/{given.location}/sun-times?date=2026-12-01"),
      ("GET", "/me?limit=1"),
      ("POST", "{token_path(given.ivy)}?dry_run=true"),
    ]
    for (method, path) in requests {
      reply = admin().call(method, path, "")
      expect reply.status() == 400 and reply.text_at("code") == "unknown_parameter"
      expect given.bo.client.call(method, path, "").body == reply.body
      expect anonymous().call(method, path, "").status() == 401
    }

    expect given.ivy.client.get("/me").status() == 200
  })
}

test "known parameters work, and the open routes ignore any" {
  with_server(() => {
    given = SmallSchool()
    expect ids_in(admin().get("/certificates?learner_id={given.bo.id}")) == []
    for path in ["/lessons?", "/lessons?learner_id=&status=&after="] {
      expect ids_in(admin().get(path)) == [given.pending, given.cosigned]
    }

    first = admin().get("/lessons?limit=1&")
    expect ids_in(first) == [given.pending]
    expect ids_in(admin().get("/lessons?limit=1&after={first.text_at("next")}")) == [given.cosigned]

    for client in [anonymous(), admin()] {
      link = "/verify/{given.certificate.text_at("code")}?utm_source=mail"
      expect client.get(link).text_at("status") == "valid"
      expect client.get("/healthz?x=1").status() == 200
    }
  })
}

test "the first unknown parameter is refused ahead of the caller's role and the body" {
  with_server(() => {
    refused = NewSchool().ann.client.post("/accounts?b=1&a=2", "no")
    expect refusal(refused) == "400 unknown_parameter" and refused.text_at("field") == "b"
  })
}

test "a known parameter can't be given twice, and its name may be percent-encoded" {
  with_server(() => {
    _ = NewSchool()
    refused = admin().get("/lessons?status=void&status=pending")
    expect refused.status() == 400 and refused.text_at("field") == "status"
    expect admin().get("/lessons?learner%5Fid=1").status() == 200
  })
}

// Every name that some route takes, some near misses, and some that are hard to read.
const parameter_names: List<Text> = [
  "after", "limit", "role", "from", "to", "status", "learner_id", "instructor_id", "id", "learner",
  "Limit", "limit%5B%5D", "limit%3D1", "+limit", "", "%ff", "%zz", "%00",
]

// Returns the names that a route reads, and fails unless it refuses each of the others as unknown.
// No parameter may have the value that's tried, so a route that reads one has to object to it.
fn parameters_read(client: TestClient, method: Str, path: Str, body: Str) -> List<Text> {
  var names = List<Text>()
  for name in parameter_names {
    reply = client.call(method, "{path}?{name}=nonsense", body)
    expect reply.status() == 400
    if reply.contains("unknown_parameter") {
      expect refusal(client.call(method, "{path}?&{name}=", body)) == "400 unknown_parameter"
    } else {
      names.push(name)
    }
  }

  expect refusal(client.call(method, "{path}?dry_run", body)) == "400 unknown_parameter"
  expect with_token("stranger", "a token that nobody was given")
      .call(method, "{path}?x=1", body)
      .status()
    == 401
  names
}

test "no write ignores a query parameter" {
  set_time_limit(5m)
  with_server(() => {
    writes = SmallSchool().writes()
    rows = all_rows()
    for write in writes {
      expect parameters_read(write.caller.client, write.method, write.path, write.body) == []
    }

    expect all_rows() == rows
  })
}

// This finds each route by itself, including any that's added later.
test "no read that needs a token ignores a query parameter, or refuses one of its own" {
  set_time_limit(5m)
  with_server(() => {
    given = SmallSchool()
    var taken = List<Text>()
    for (method, pattern) in served_routes() {
      if method != "GET" or pattern is "/verify/:code" | "/healthz" { continue }
      id = if pattern.starts_with("/learners/") { given.ann.id } else { 1 }
      names = parameters_read(admin(), method, pattern.replace(":id", "{id}"), "")
      if not names.is_empty() { taken.push("{pattern}?{names.join("&")}") }

      // Bo can't tell Ann's lesson, hours or certificate from ones that don't exist.
      replies = [id, 99].map(each => given.bo.client.get("{pattern.replace(":id", "{each}")}?x=1"))
      expect (replies[0].status(), replies[0].body) == (replies[1].status(), replies[1].body)
    }

    expect taken.sorted() == [
      "/accounts?after&limit&role",
      "/certificates?after&limit&status&learner_id",
      "/lessons?after&limit&status&learner_id&instructor_id",
      "/locations/:id/sun-times?after&limit&from&to",
      "/locations?after&limit",
      "/reports/night-shortfall?after&limit",
    ]
  })
}
