// A token is revoked or replaced while requests that have it are under way.
import keys
import tasks
import server/scenarios { Reply, TestClient, wait }
import ./school { Person, admin, rename, verify, with_server, with_token }
import ./small_school { SmallSchool, all_rows, token_path }

with scenarios
with Keys, keys.KeyChecks = school.fake_keys()

// Begins a POST, and finishes its body a second later. `meanwhile` runs in between.
fn held(person: Person, path: Str, body: Str, meanwhile: fn()) -> Reply {
  (_, reply) = tasks.all(
    () => {
      wait(200ms)
      meanwhile()
    },
    () => person.client.with_slow_body(1s).post(path, body),
  )
  reply
}

fn revoke(person: Person) { expect admin().delete(token_path(person)).status() == 204 }

fn is_signed_in(client: TestClient) -> Bool { client.get("/me").status() == 200 }

test "an administrator can't undo his revocation by a request that he had begun" {
  with_server(() => {
    dan = SmallSchool().dan
    expect held(dan, token_path(dan), `{}`, () => revoke(dan)).status() == 401
    expect not is_signed_in(dan.client)
  })
}

test "an administrator can't undo the replacement of his token" {
  with_server(() => {
    dan = SmallSchool().dan
    var token = ""
    reply = held(dan, token_path(dan), `{}`, () => {
      token = admin().post(token_path(dan), "").text_at("token")
    })

    expect reply.status() == 401
    expect is_signed_in(with_token("Dan", token))
  })
}

test "a request that began before its token was revoked changes nothing" {
  with_server(() => {
    given = SmallSchool()
    voiding: Str = `{"reason":"Spite","withdraw_certificates":true}`
    requests: List<(Person, Text, Text)> = [
      (given.dan, "/accounts", `{"name":"Mole","role":"admin"}`),
      (given.dan, token_path(given.eve), `{}`),
      (given.dan, "/lessons/{given.cosigned}/void", voiding),
      (given.bo, "/lessons/{given.pending}/sign", `{}`),
      (given.ivy, "/lessons", given.new_lesson()),
    ]
    (caller, path, body) = requests[each(0..5)]
    expect held(caller, path, body, () => revoke(caller)).status() == 401

    expect admin().get("/accounts").int_at("items.size") == 6
    expect admin().get("/lessons").int_at("items.size") == 2
    expect is_signed_in(given.eve.client)
    expect verify(given.certificate).text_at("status") == "valid"
    expect admin().get("/lessons/{given.pending}").text_at("status") == "pending"
  })
}

// The library looks a token up again if a request has waited for three seconds, so this tries a
// wait on each side of that.
test "on every route, a write that's under way goes through only if its token is still current" {
  set_time_limit(5m)
  with_server(() => {
    writes = SmallSchool().writes()
    write = writes[each(0..writes.size)]
    (method, caller) = (each("DELETE", "POST"), write.caller)
    var client = caller.client
    for delay in [1s, 10s] {
      slow = client.with_slow_body(delay).with_header("idempotency-key", "k")
      (rows, reply) = tasks.all(
        () => {
          wait(200ms)
          expect admin().call(method, token_path(caller), "").status() < 300
          all_rows()
        },
        () => write.send(slow),
      )
      expect reply.status() == 401 and all_rows() == rows
      client = with_token("renewed", admin().post(token_path(caller), "").text_at("token"))
    }

    rows = all_rows()
    expect write.send(client.with_slow_body(10s)).status() < 300 and all_rows() != rows
  })
}

test "on every route, a write that races a revocation is saved before its answer, or not at all" {
  set_time_limit(5m)
  with_server(() => {
    writes = SmallSchool().writes()
    write = writes[each(0..writes.size)]
    (rows, reply) = simulate(
      only: [],
      () => tasks.all(
        () => {
          revoke(write.caller)
          all_rows()
        },
        () => write.send(write.caller.client),
      ),
    )

    expect (reply.status() < 300 or reply.status() == 401) and all_rows() == rows
  })
}

test "an administrator may replace and revoke his own token" {
  with_server(() => {
    dan = SmallSchool().dan
    replaced = dan.client.post(token_path(dan), "")
    expect replaced.status() == 201
    expect dan.client.get("/me").status() == 401

    renewed = with_token("Dan", replaced.text_at("token"))
    expect renewed.delete(token_path(dan)).status() == 204
    expect renewed.get("/me").status() == 401
  })
}

test "a request outlasts someone else's revocation, and a correction of its caller's name" {
  with_server(() => {
    given = SmallSchool()
    reply = held(given.bo, "/lessons/{given.pending}/sign", `{}`, () => {
      revoke(given.ivy)
      expect rename(admin(), "/accounts/{given.bo.id}", "Beau").status() == 200
    })

    expect reply.status() == 200 and reply.text_at("status") == "cosigned"
  })
}

test "of two administrators who revoke each other's tokens together, one keeps theirs" {
  set_time_limit(5m)
  with_server(() => {
    given = SmallSchool()
    pair = [given.dan, given.eve]
    statuses = simulate(only: [], () => tasks.map_index(2, i => {
      pair[i].client.delete(token_path(pair[1 - i])).status()
    }))

    expect statuses == [204, 401] or statuses == [401, 204]
    expect pair.map(person => is_signed_in(person.client)) == statuses.map(status => status == 204)
  })
}
