import keys
import server/scenarios
import ./school { add_instructor, admin, with_server }

with scenarios
with Keys, keys.KeyChecks = school.fake_keys()

test "an administrator adds a location, with a real time zone and a name of its own" {
  with_server(() => {
    (ivy, leeds) = (add_instructor("Ivy").client, `{"name":"Leeds","time_zone":"Europe/London"}`)
    expect ivy.post("/locations", leeds).status() == 403
    expect admin().post("/locations", leeds.replace("London", "Leeds")).status() == 400
    expect admin().post("/locations", leeds).status() == 201
    expect admin().post("/locations", leeds).text_at("code") == "name_taken"
    expect ivy.get("/locations").body
      == `{"items":[{"id":1,"name":"Leeds","time_zone":"Europe/London"}]}`
  })
}
