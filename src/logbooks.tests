import keys
import server/db { Schema }
import server/scenarios
import server/test_db
import ./database
import ./main
import ./replies { learners_in }
import ./school { admin, set_requirements }

with scenarios
with Keys, keys.KeyChecks = school.fake_keys()

const path: Str = "/reports/night-shortfall"

// The learners have the ids 1001 to 1450. All have an hour of night, but for the first, the last,
// and those on either side of the end of a batch.
const large_school: Sql = """
  insert into account (name, role) values ('Ivy', 'instructor');
  insert into account (id, name, role) select 1000 + n, n, 'learner' from generate_series(1, 450) n;
  insert into location (name, time_zone) values ('Town', 'UTC');
  insert into sun_time select 1, date '2020-01-01' + n, '07:00', '18:00' from generate_series(1, 450) n;
  with added as (
    insert into lesson (id, instructor_id, learner_id, location_id, starts_at, ends_at)
    select n, 2, 1000 + n, 1, at, at + '1 hour'
    from generate_series(1, 450) n,
      lateral (select (date '2020-01-01' + n + time '20:00') at time zone 'UTC' as at) start
    where n not in (1, 200, 201, 400, 401, 450) returning id)
  insert into stretch (lesson_id, location_id, date, start_time, end_time)
    select id, 1, date '2020-01-01' + id::int, '20:00', '21:00' from added;
  insert into signature select id, unnest(array[instructor_id, learner_id]) from lesson
  """

test "the report misses nobody, and repeats nobody, where one batch of learners ends" {
  expect learners_per_batch == 200
  test_db.run(main.main, database.Migrations.steps, inserts: [large_school], () => {
    _ = set_requirements(10, 1, 60)
    expect learners_in(admin().get(path)) == ["1", "200", "201", "400", "401", "450"]

    first = admin().get("{path}?limit=2")
    expect learners_in(first) == ["1", "200"]
    rest = admin().get("{path}?after={first.text_at("next")}")
    expect learners_in(rest) == ["201", "400", "401", "450"]
  })
}
