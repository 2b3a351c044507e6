// Nothing limits how many lessons an instructor enters, and none is ever deleted. So lessons that
// earn nothing mustn't pile up in any request, or one person could stop a route for good.
import fake_net { Network }
import keys
import sql
import server/db
import server/scenarios { TestClient, fill_in_path, served_routes }
import server/test_db
import ./school { add_instructor, add_learner, add_town, admin, cosign, with_server }

with scenarios
with Keys, keys.KeyChecks = school.fake_keys()

// Gives accounts 2 and 3 a one-minute lesson at each of these minutes of February 1. They
// take turns to be unsigned, signed by the one or the other, void, and void after both had signed.
fn add_worthless_lessons(from: Int, to: Int) {
  with db.Pool = db.new_pool(), db.Db = test_db.of_scene() {
    statements: List<Sql> = [
      """
        with added as (
          insert into lesson (id, instructor_id, learner_id, location_id, starts_at, ends_at)
          select 1000 + n, 2, 3, 1, at, at + '1 minute'
          from generate_series({from}, {to} - 1) n,
            lateral (select timestamptz '2027-02-01 00:00Z' + n * interval '1 minute' as at) start
          returning id, starts_at at time zone 'UTC' as local)
        insert into stretch (lesson_id, location_id, date, start_time, end_time)
        select id, 1, local::date, local::time, local::time + '1 minute'
        from added
        """,
      """
        insert into signature select id, signer from lesson, generate_series(2, 3) signer
        where id >= 1000 + {from} and id % 5 in (signer, 4)
        """,
      """
        update lesson set voided_at = now(), voided_by = 1, void_reason = 'False'
        where id >= 1000 + {from} and id % 5 in (1, 4)
        """,
    ]
    for statement in take statements { _ = db.execute(db.unchecked(statement)) }
  }
}

// Returns how many bytes the database sends the server for one request.
fn bytes_read_for(client: TestClient, path: Str) -> Int {
  _ = client.get(path)  // The first request also prepares its statements.
  Network.set_recording(true)
  expect client.get(path).status() < 500
  Network.recorded_events().sum(event => {
    :sent(bytes) = event.kind else return 0
    if event.port == 5432 and event.side == :server { bytes.size } else { 0 }
  })
}

// This finds each route by itself, including any that's added later.
test "no route reads more from the database as lessons that earn nothing pile up" {
  set_time_limit(5m)
  with_server(() => {
    (ivy, ann, town) = (add_instructor("Ivy"), add_learner("Ann"), add_town())
    _ = school.set_requirements(50, 10, 120)
    _ = cosign(ivy, ann, town, "03T17:30", "03T18:30")

    var reads = List<(TestClient, Text)>()
    for (method, pattern) in served_routes() {
      if method != "GET" { continue }
      for path in fill_in_path(pattern, ["{town}", "{ann.id}"]) {
        for client in [ivy.client, ann.client, admin()] { reads.push((client, path)) }
      }
    }

    // There's more than a page to begin with.
    add_worthless_lessons(0, 200)
    earlier = reads.map(((client, path)) => bytes_read_for(client, path))
    expect earlier.any(bytes => bytes > 0)

    // A count may gain a digit, but no lesson may add even a byte.
    add_worthless_lessons(200, 700)
    var grown = List<Text>()
    for at, (client, path) in reads {
      if bytes_read_for(client, path) - earlier[at] >= 100 { grown.push(path) }
    }

    expect grown == []
  })
}
