// Each of these plays a scene with and without a secret, and fails if any route answers an outsider
// differently. That catches a leak through a count, an order or a refusal too.
import keys
import server/scenarios { anonymous }
import server/two_worlds
import ./school {
  add_instructor, add_learner, add_town, admin, certify, cosign, record, set_requirements, sign,
  with_server, withdraw,
}

with scenarios
with Keys, keys.KeyChecks = school.fake_keys()

fn filters_for(learner: Int, instructor: Int) -> List<Text> {
  [
    "/lessons?limit=1",
    "/lessons?status=cosigned",
    "/lessons?learner_id={learner}",
    "/lessons?instructor_id={instructor}",
    "/learners/{learner}/hours",
  ]
}

test "a lesson is hidden from its learner's other instructor, and its instructor's other learner" {
  set_time_limit(5m)

  // Recording a lesson has to say that the learner was busy, and its id counts the earlier ones.
  two_worlds.run(with_server, except: ["POST /lessons"], worlds => {
    (ivy, jon) = (add_instructor("Ivy"), add_instructor("Jon"))
    (ann, bo, town) = (add_learner("Ann"), add_learner("Bo"), add_town())
    _ = set_requirements(2, 1, 60)
    _ = cosign(jon, ann, town, "01T09:00", "01T10:00")
    _ = record(ivy, bo, town, "01T11:00", "01T12:00")
    _ = worlds.secretly(owner: ann.client, outsiders: [jon.client, bo.client], () => {
      sign(ann, cosign(ivy, ann, town, "01T18:00", "01T19:00"))
    })

    worlds.also_get(filters_for(ann.id, ivy.id))
  })
}

test "an instructor who finds a learner busy can't tell with whom, where or for how long" {
  set_time_limit(5m)
  two_worlds.run(with_server, except: ["POST /lessons"], worlds => {
    (ivy, jon, kim) = (add_instructor("Ivy"), add_instructor("Jon"), add_instructor("Kim"))
    (ann, town, city) = (add_learner("Ann"), add_town(), add_town("City"))
    _ = set_requirements(2, 1, 60)
    _ = worlds.secretly_either(
      owner: ann.client,
      outsiders: [jon.client],
      () => sign(ann, cosign(ivy, ann, town, "01T09:00", "01T10:00")),
      () => record(kim, ann, city, "01T08:00", "01T11:00"),
    )

    expect record(jon, ann, town, "01T09:30", "01T09:45").text_at("code") == "learner_busy"
    expect record(jon, ann, town, "02T09:00", "02T10:00").status() == 201
    worlds.also_get(filters_for(ann.id, ivy.id))
  })
}

test "whoever has a certificate's code can't tell its learner's hours, or who withdrew it or why" {
  set_time_limit(5m)
  two_worlds.run(with_server, worlds => {
    (ivy, ann, bo, town) =
      (add_instructor("Ivy"), add_learner("Ann"), add_learner("Bo"), add_town())
    meg = school.add_admin("Meg")
    _ = set_requirements(1, 0, 120)
    _ = worlds.secretly_either(
      owner: ann.client,
      outsiders: [bo.client, anonymous()],
      () => {
        _ = cosign(ivy, ann, town, "01T09:00", "01T10:00")
        withdraw(admin(), certify(ann), "Mistake")
      },
      () => {
        _ = cosign(ivy, ann, town, "02T19:00", "02T21:00")
        withdraw(meg.client, certify(ann), "Forgery")
      },
    )
  })
}
