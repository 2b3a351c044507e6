import keys
import server/scenarios
import ./school { add_instructor, add_learner, admin, with_server }

with scenarios
with Keys, keys.KeyChecks = school.fake_keys()

test "an administrator sets the requirements, and everyone can read them" {
  with_server(() => {
    ann = add_learner("Ann").client
    expect ann.get("/requirements").text_at("code") == "requirements_not_set"

    expect school.set_requirements(40, 5, 60).status() == 200
    latest = school.set_requirements(50, 10, 120).body
    expect latest == `{"total_hours":50,"night_hours":10,"daily_cap_minutes":120}`
    expect ann.get("/requirements").body == latest

    expect ann.put("/requirements", latest).status() == 403
    expect add_instructor("Ivy").client.put("/requirements", latest).status() == 403
  })
}

test "requirements that make no sense are refused" {
  with_server(() => {
    for (total, night, cap) in [(5, 10, 60), (50, -1, 60), (50, 10, 0), (50, 10, 1441)] {
      expect school.set_requirements(total, night, cap).status() == 400
    }

    expect admin().get("/requirements").status() == 409
  })
}
