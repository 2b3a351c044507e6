// Runs generated actions on the server and on a slow model, and compares them. The model is written
// from the spec and goes a minute at a time. It calls none of the server's code.
import json
import keys
import time
import server/scenarios
import ./replies { ids_in, refusal }
import ./school { Person, add_instructor, add_learner, admin, rename, with_server }

with scenarios
with Keys, keys.KeyChecks = school.fake_keys()

// Times are in minutes from the start of day 0 in UTC. In the two western zones, the clocks change
// early on day 1.
type Season = spring | autumn
const day_count = 4

fn Season.origin(self) -> Moment {
  text: Str = if self == :spring { "2025-03-08T00:00:00Z" } else { "2025-11-01T00:00:00Z" }
  time.parse(text) else panic("that's a time")
}

fn Season.date(self, day: Int) -> Text { "{time.date(@origin() + 24h * day)}" }

table Place | time_zone: Str {
  greenwich | "UTC"
  kolkata   | "Asia/Kolkata"
  denver    | "America/Denver"
  havana    | "America/Havana"
}

// How many minutes the local clocks are ahead of UTC. Havana's change skips or repeats the hour
// after midnight.
table Place.offset(self, season: Season, minute: Int) -> Int {
  :greenwich | _       | _ => 0
  :kolkata   | _       | _ => 330
  :denver    | :spring | _ => if minute < 33 * 60 { -420 } else { -360 }
  :denver    | :autumn | _ => if minute < 32 * 60 { -360 } else { -420 }
  :havana    | :spring | _ => if minute < 29 * 60 { -300 } else { -240 }
  :havana    | :autumn | _ => if minute < 29 * 60 { -240 } else { -300 }
}

// What the sun does on one date. All but the first are what it does near the poles.
type Sky = usual(Shift) | sets_after_midnight(Shift) | rises_and_stays_up(Shift) | up | down

fn Sky.is_dark_at(self, minute: Int) -> Bool {
  match self {
    :usual(shift) => not (7 * 60 - shift <= minute < 17 * 60 + shift)
    :sets_after_midnight(shift) => shift <= minute < 4 * 60
    :rises_and_stays_up(shift) => minute < shift
    :up => false
    :down => true
  }
}

// The sunrise and sunset that NOTES.md tells an administrator to supply.
fn Sky.times(self) -> (Int, Int) {
  match self {
    :usual(shift) => (7 * 60 - shift, 17 * 60 + shift)
    :sets_after_midnight(shift) => (4 * 60, shift)
    :rises_and_stays_up(shift) => (shift, 24 * 60)
    :up => (0, 24 * 60)
    :down => (12 * 60, 12 * 60)
  }
}

type Which = Int where 0 <= it <= 1
type Hour = Int where 0 <= it <= 47
type Length = Int where 1 <= it <= 400
type Cap = Int where 1 <= it <= 300
type Day = Int where 0 <= it < day_count
type Shift = Int where 0 <= it <= 200
type Signers = nobody | instructor | learner | both

// There are few new names, so that they often clash, with each other and with a place's first.
type Word = denver | havana | aspen

data Booking { instructor: Which, learner: Which, place: Place, hour: Hour, length: Length }

type Action =
  | record(Booking, Signers)
  | record_and_cosign(Booking)
  | sign_latest(Signers)
  | learner_voids_latest
  | admin_voids_oldest
  | set_cap(Cap)
  | move_sun(Place, Day, Sky)
  | certify(Which)
  | withdraw(Which)
  | mark_corrections(Bool)
  | rename_learner(Which, Word)
  | rename_instructor(Which, Word)
  | rename_place(Place, Word)

data Lesson { id: Int, booking: Booking, has_instructor: Bool = false, has_learner: Bool = false }

fn Lesson.is_cosigned(self) -> Bool { @has_instructor and @has_learner }

// Lessons start in the afternoon or later, so that many meet a sunset or a midnight.
fn Booking.start(self) -> Int { (16 + @hour) * 60 }
fn Booking.has(self, minute: Int) -> Bool { @start() <= minute < @start() + @length }

data Certificate { id: Int, code: Text, learner_name: Text, cap: Int, lesson_ids: List<Int> }

data Model {
  season: Season,
  lessons: List<Lesson> = [],  // Those that aren't void.
  cap: Int = 120,
  skies: Map<(Place, Int), Sky> = Map(),
  certificates: Map<Which, Certificate> = Map(),  // Each learner's valid one.
  marks_corrections: Bool = false,
  learner_names: [Text; 2] = ["Ann", "Bo"],
  instructor_names: [Text; 2] = ["Ivy", "Jon"],
  place_names: List<Text> = ["greenwich", "kolkata", "denver", "havana"],
}

fn Model.clashes(self, new: Booking) -> Bool {
  @lessons.any(lesson => {
    other = lesson.booking
    (other.instructor == new.instructor or other.learner == new.learner)
      and range_of(new).any(minute => other.has(minute))
  })
}

fn range_of(booking: Booking) -> List<Int> {
  List.filled_by(booking.length, i => booking.start() + i)
}

data Tally { driven_day: Int = 0, driven_night: Int = 0, day: Int = 0, night: Int = 0 }

// Returns a tally for each day. It hands out a date's allowance a minute at a time, to the night
// and then to the day. `only` has the ids of the lessons to count, if that isn't all of them.
fn Model.tallies(self, learner: Which, only: List<Int>? = none) -> List<Tally> {
  cap = @certificates.get(learner)?.cap else @cap
  var tallies = List.filled(day_count, Tally {})
  for wants_night in [true, false] {
    for lesson in @lessons {
      booking = lesson.booking
      if booking.learner != learner or not lesson.is_cosigned() { continue }
      if only is some(ids) and not ids.has(lesson.id) { continue }

      for minute in range_of(booking) {
        local = minute + booking.place.offset(@season, minute)
        is_night = @skies[(booking.place, local / 1440)].is_dark_at(local % 1440)
        if is_night != wants_night { continue }

        edit tally = tallies[local / 1440]
        if is_night { tally.driven_night += 1 } else { tally.driven_day += 1 }
        if tally.day + tally.night == cap { continue }
        if is_night { tally.night += 1 } else { tally.day += 1 }
      }
    }
  }

  tallies
}

fn is_enough(tallies: [Tally]) -> Bool {
  tallies.sum(tally => tally.night) >= 60 and tallies.sum(tally => tally.day + tally.night) >= 180
}

// Takes on a correction, and returns true, unless the school has to refuse it.
fn Model.accept(edit self, take corrected: Model) -> Bool {
  for learner, certificate in @certificates {
    if is_enough(corrected.tallies(learner, certificate.lesson_ids)) { continue }
    if not @marks_corrections { return false }
    _ = corrected.certificates.swap_remove(learner)
  }

  self = corrected
  true
}

// The `dates` that a learner with these tallies should be shown.
fn dates_json(season: Season, tallies: [Tally]) -> Text {
  var dates = List<Text>()
  for day, tally in tallies {
    if tally.driven_day + tally.driven_night == 0 { continue }
    dates.push(
      json.object()
        .put("date", season.date(day))
        .object(
          "driven",
          json.object().put("day", tally.driven_day).put("night", tally.driven_night),
        )
        .object("credited", json.object().put("day", tally.day).put("night", tally.night))
        .finish()
    )
  }

  "[{dates.join(",")}]"
}

data World { instructors: [Person; 2], learners: [Person; 2], places: List<Int>, model: Model }

fn World.new(season: Season) -> World {
  var world = World {
    instructors: [add_instructor("Ivy"), add_instructor("Jon")],
    learners: [add_learner("Ann"), add_learner("Bo")],
    places: Place.all.map(place => school.add_location(place.name, place.time_zone)),
    model: Model { season },
  }

  // Havana starts with a polar sun, so that short lists of actions meet one too.
  polar: [Sky; 4] = [:down, :sets_after_midnight(20), :up, :rises_and_stays_up(50)]
  world.act(:set_cap(120))
  for place in Place.all {
    for day in 0..day_count {
      sky: Sky = if place == :havana { polar[day] } else { :usual(7 * day + Int(place)) }
      world.act(:move_sun(place, day, sky))
    }
  }

  world
}

fn clock(minute: Int) -> Text { "{(minute / 60).zero_pad(2)}:{(minute % 60).zero_pad(2)}" }

fn World.act(edit self, action: Action) {
  match action {
    :record(booking, signers) => {
      starts_at = @model.season.origin() + 1m * booking.start()
      reply = school.record(
        @instructors[booking.instructor],
        @learners[booking.learner],
        @places[Int(booking.place)],
        time.format(starts_at),
        time.format(starts_at + 1m * booking.length),
      )
      if @model.clashes(booking) {
        expect reply.status() == 409 and reply.text_at("code").ends_with("_busy")
        return
      }

      @model.lessons.push(Lesson { id: reply.int_at("id"), booking })
      @act(:sign_latest(signers))
    }
    :record_and_cosign(booking) => @act(:record(booking, :both))
    :sign_latest(signers) => if edit @model.lessons.last() is some(lesson) {
      if signers is :instructor | :both {
        expect school.sign(@instructors[lesson.booking.instructor], lesson.id).status() == 200
        lesson.has_instructor = true
      }

      if signers is :learner | :both {
        expect school.sign(@learners[lesson.booking.learner], lesson.id).status() == 200
        lesson.has_learner = true
      }
    }
    :learner_voids_latest => if @model.lessons.last() is some(lesson) {
      is_cosigned = lesson.is_cosigned()
      status = school.void(@learners[lesson.booking.learner].client, lesson.id).status()
      expect status == if is_cosigned { 403 } else { 200 }
      if not is_cosigned { _ = @model.lessons.pop() }
    }
    :admin_voids_oldest => if not @model.lessons.is_empty() {
      var corrected = copy @model
      id = corrected.lessons.remove(0).id
      @correct("/lessons/{id}/void", `"reason":"Wrong time"`, corrected, 200)
    }
    :set_cap(cap) => {
      expect school.set_requirements(3, 1, cap).status() == 200
      @model.cap = cap
    }
    :move_sun(place, day, sky) => {
      (sunrise, sunset) = sky.times()
      date = @model.season.date(day)
      polar = sky is not :usual(_)
      entry = school.SunEntry { date, sunrise: clock(sunrise), sunset: clock(sunset), polar }
      var corrected = copy @model
      corrected.skies[(place, day)] = sky
      path = "/locations/{@places[Int(place)]}/sun-times"
      @correct(path, "\"days\":[{json.encode(entry)}]", corrected, 204)
    }
    :certify(which) => @certify(which)
    :withdraw(which) => if @model.certificates.swap_remove(which) is some(certificate) {
      expect admin().post("/certificates/{certificate.id}/withdraw", `{"reason":"x"}`).status()
        == 200
    }
    :mark_corrections(marks) => @model.marks_corrections = marks
    :rename_learner(which, word) => {
      expect rename(admin(), "/accounts/{@learners[which].id}", word.name).status() == 200
      @model.learner_names[which] = word.name
    }
    :rename_instructor(which, word) => {
      expect rename(admin(), "/accounts/{@instructors[which].id}", word.name).status() == 200
      @model.instructor_names[which] = word.name
    }
    :rename_place(place, word) => {
      reply = rename(admin(), "/locations/{@places[Int(place)]}", word.name)
      if Place.all.any(other => other != place and @model.place_names[Int(other)] == word.name) {
        expect refusal(reply) == "409 name_taken"
        return
      }

      expect reply.status() == 200
      @model.place_names[Int(place)] = word.name
    }
  }
}

// `success` is the status that it gets if it goes through.
fn World.correct(edit self, path: Str, field: Str, take corrected: Model, success: Int) {
  reply = admin().post(path, "\{{field},\"withdraw_certificates\":{@model.marks_corrections}}")
  is_accepted = @model.accept(corrected)
  expect reply.status() == if is_accepted { success } else { 409 }
}

fn World.certify(edit self, which: Which) {
  reply = admin().post("/learners/{@learners[which].id}/certificates", "")
  if @model.certificates.has(which) {
    expect reply.text_at("code") == "already_certified"
  } else if not is_enough(@model.tallies(which)) {
    expect reply.text_at("code") == "not_complete"
  } else {
    own = @model.lessons.filter(lesson => lesson.booking.learner == which and lesson.is_cosigned())
    lesson_ids = own.sorted_by(lesson => lesson.booking.start()).map(lesson => lesson.id)
    expect ids_in(reply, "lessons") == lesson_ids
    @model.certificates[which] = Certificate {
      id: reply.int_at("id"),
      code: reply.text_at("code"),
      learner_name: @model.learner_names[which],
      cap: @model.cap,
      lesson_ids,
    }
  }
}

fn World.compare(self) {
  valid = admin().get("/certificates?status=valid")
  expect Set.of(ids_in(valid))
    == Set.of(@model.certificates.values().map(certificate => certificate.id))

  for _, certificate in @model.certificates {
    checked = scenarios.anonymous().get("/verify/{certificate.code}")
    expect checked.text_at("learner_name") == certificate.learner_name
  }

  places = admin().get("/locations")
  for at, name in @model.place_names { expect places.text_at("items.{at}.name") == name }

  report = admin().get("/reports/night-shortfall")
  var line = 0
  for which, learner in @learners {
    tallies = @model.tallies(which)
    (day, night) = (tallies.sum(tally => tally.day), tallies.sum(tally => tally.night))
    hours = learner.client.get("/learners/{learner.id}/hours")
    expect hours.text_at("learner.name") == @model.learner_names[which]
    expect hours.json_at("dates") == dates_json(@model.season, tallies)
    expect (hours.int_at("day_minutes"), hours.int_at("night_minutes")) == (day, night)
    expect hours.json_at("is_complete") == "{night >= 60 and day + night >= 180}"
    if night >= 60 { continue }

    expect report.int_at("items.{line}.learner.id") == learner.id
    expect report.text_at("items.{line}.learner.name") == @model.learner_names[which]
    expect report.int_at("items.{line}.night_minutes_lacking") == 60 - night
    listed = List.filled_by(report.int_at("items.{line}.instructors.size"), i => {
      path = "items.{line}.instructors.{i}"
      (report.int_at("{path}.id"), report.text_at("{path}.name"))
    })

    taught = @model.lessons.filter(lesson => lesson.booking.learner == which)
    teachers = taught.map(each => each.booking.instructor)
    expect Set.of(listed)
      == Set.of(teachers.map(at => (@instructors[at].id, @model.instructor_names[at])))
    line += 1
  }

  expect report.int_at("items.size") == line
}

type Actions = List<Action> where it.size <= 16

fn compare_after_each(season: Season, actions: [Action]) {
  with_server(() => {
    var world = World.new(season)
    for action in actions {
      world.act(action)
      world.compare()
    }
  })
}

test "the server agrees with a minute-by-minute model" (season: Season, actions: Actions) {
  set_time_limit(5m)
  compare_after_each(season, actions)
}

// A quick run generates few lists, so this one meets each midnight, dusk, dawn and change of the
// clocks every time.
test "the server agrees with the model on lessons that fill two days" {
  set_time_limit(5m)
  (season, place) = (each(Season.spring, Season.autumn), each(Place.all))
  lessons = List.filled_by(8, i => Action.record_and_cosign(Booking {
    instructor: i % 2,
    learner: 0,
    place,
    hour: 6 * i,
    length: 360,
  }))

  changes: List<Action> = [
    :set_cap(300),
    :move_sun(place, 1, :sets_after_midnight(10)),
    :move_sun(place, 2, :down),
    :set_cap(20),
  ]
  compare_after_each(season, lessons + changes)
}

test "the server agrees with the model on corrections to certificates that span two places" {
  set_time_limit(5m)
  lessons = List.filled_by(8, i => Action.record_and_cosign(Booking {
    instructor: 0,
    learner: i % 2,
    place: if i % 4 < 2 { :denver } else { :havana },
    hour: 6 * i,
    length: 100,
  }))

  var actions = copy lessons[..6]
  actions.append([:certify(0), :certify(1), :set_cap(20), :mark_corrections(each(false, true))])
  actions.extend(lessons[6..])
  for day in 0..day_count {
    actions.append([
      :move_sun(:havana, day, :up),
      :move_sun(:denver, day, :up),
      :admin_voids_oldest,
    ])
  }

  actions.append([:withdraw(0), :certify(0), :certify(1)])
  compare_after_each(:autumn, actions)
}

test "the server agrees with the model on names that are corrected before and after a certificate" {
  set_time_limit(5m)
  lessons = List.filled_by(3, i => Action.record_and_cosign(Booking {
    instructor: i % 2,
    learner: 0,
    place: :denver,
    hour: 20 * i,
    length: if i == 0 { 30 } else { 300 },
  }))

  compare_after_each(:autumn, [
    lessons[0],
    :rename_instructor(0, :aspen),
    :rename_learner(0, :aspen),
    :rename_place(:havana, :denver),
    :rename_place(:denver, :aspen),
    :rename_place(:havana, :denver),
    lessons[1],
    lessons[2],
    :certify(0),
    :rename_learner(0, :havana),
    :withdraw(0),
    :certify(0),
  ])
}
