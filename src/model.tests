// Runs generated actions on the server and on a slow model, and compares them. The model is written
// from the spec and goes a minute at a time. It calls none of the server's code.
import keys
import time
import server/scenarios
import ./school { Person, add_instructor, add_learner, admin, with_server }

with scenarios
with Keys, keys.KeyChecks = school.fake_keys()

// Times are in minutes from the start of February 1 in UTC, and day 0 is February 1.
const origin = Moment.from_seconds(1_801_440_000)
const day_count = 4
const zones: [(Str, Int); 2] = [("UTC", 0), ("Asia/Kolkata", 330)]

type Which = Int where 0 <= it <= 1
type Hour = Int where 0 <= it <= 47
type Length = Int where 1 <= it <= 400
type Cap = Int where 1 <= it <= 300
type Day = Int where 0 <= it < day_count
type Shift = Int where 0 <= it <= 200
type Signers = nobody | instructor | learner | both

data Booking { instructor: Which, learner: Which, place: Which, hour: Hour, length: Length }

type Action =
  | record(Booking, Signers)
  | record_and_cosign(Booking)
  | sign_latest(Signers)
  | learner_voids_latest
  | admin_voids_oldest
  | set_cap(Cap)
  | move_sun(Which, Day, Shift)

data Lesson { id: Int, booking: Booking, has_instructor: Bool = false, has_learner: Bool = false }

// Lessons start in the afternoon or later, so that many meet a sunset or a midnight.
fn Booking.start(self) -> Int { (16 + @hour) * 60 }
fn Booking.has(self, minute: Int) -> Bool { @start() <= minute < @start() + @length }

data Model {
  lessons: List<Lesson> = [],  // Those that aren't void.
  cap: Int = 120,
  sun: Map<(Int, Int), (Int, Int)> = Map(),
}

fn Model.clashes(self, new: Booking) -> Bool {
  @lessons.any(lesson => {
    other = lesson.booking
    (other.instructor == new.instructor or other.learner == new.learner)
      and range_of(new).any(minute => other.has(minute))
  })
}

fn range_of(booking: Booking) -> List<Int> {
  List.filled_by(booking.length, i => booking.start() + i)
}

// Hands out each date's allowance a minute at a time, to the night and then to the day.
fn Model.day_and_night(self, learner: Which) -> (Int, Int) {
  var used = Map<Int, Int>(), day = 0, night = 0
  for wants_night in [true, false] {
    for lesson in @lessons {
      booking = lesson.booking
      if booking.learner != learner or not (lesson.has_instructor and lesson.has_learner) {
        continue
      }

      for minute in range_of(booking) {
        local = minute + zones[booking.place].1
        (sunrise, sunset) = @sun[(booking.place, local / 1440)]
        is_night = not (sunrise <= local % 1440 < sunset)
        if is_night != wants_night or (used.get(local / 1440) else 0) == @cap { continue }
        used.increment(local / 1440)
        if is_night { night += 1 } else { day += 1 }
      }
    }
  }

  (day, night)
}

data World { instructors: [Person; 2], learners: [Person; 2], places: [Int; 2], model: Model }

fn World.new() -> World {
  var world = World {
    instructors: [add_instructor("Ivy"), add_instructor("Jon")],
    learners: [add_learner("Ann"), add_learner("Bo")],
    places: [school.add_location("West", zones[0].0), school.add_location("East", zones[1].0)],
    model: Model {},
  }

  world.act(:set_cap(120))
  for place in 0..2 {
    for day in 0..day_count { world.act(:move_sun(place, day, 7 * day + place)) }
  }

  world
}

fn clock(minute: Int) -> Text { "{(minute / 60).zero_pad(2)}:{(minute % 60).zero_pad(2)}" }

fn World.act(edit self, action: Action) {
  match action {
    :record(booking, signers) => {
      starts_at = origin + 1m * booking.start()
      reply = school.record(
        @instructors[booking.instructor],
        @learners[booking.learner],
        @places[booking.place],
        time.format(starts_at),
        time.format(starts_at + 1m * booking.length),
      )
      if @model.clashes(booking) {
        expect reply.status() == 409 and reply.text_at("code").ends_with("_busy")
        return
      }

      @model.lessons.push(Lesson { id: reply.int_at("id"), booking })
      @act(:sign_latest(signers))
    }
    :record_and_cosign(booking) => @act(:record(booking, :both))
    :sign_latest(signers) => if edit @model.lessons.last() is some(lesson) {
      if signers is :instructor | :both {
        expect school.sign(@instructors[lesson.booking.instructor], lesson.id).status() == 200
        lesson.has_instructor = true
      }

      if signers is :learner | :both {
        expect school.sign(@learners[lesson.booking.learner], lesson.id).status() == 200
        lesson.has_learner = true
      }
    }
    :learner_voids_latest => if @model.lessons.last() is some(lesson) {
      is_cosigned = lesson.has_instructor and lesson.has_learner
      status = school.void(@learners[lesson.booking.learner].client, lesson.id).status()
      expect status == if is_cosigned { 403 } else { 200 }
      if not is_cosigned { _ = @model.lessons.pop() }
    }
    :admin_voids_oldest => if not @model.lessons.is_empty() {
      expect school.void(admin(), @model.lessons.remove(0).id).status() == 200
    }
    :set_cap(cap) => {
      expect school.set_requirements(3, 1, cap).status() == 200
      @model.cap = cap
    }
    :move_sun(place, day, shift) => {
      (sunrise, sunset) = (7 * 60 - shift, 17 * 60 + shift)
      date = "2027-02-0{day + 1}"
      expect school.supply_sun(@places[place], [date], clock(sunrise), clock(sunset)).status()
        == 204
      @model.sun[(place, day)] = (sunrise, sunset)
    }
  }
}

fn World.compare(self) {
  report = admin().get("/reports/night-shortfall")
  var line = 0
  for which, learner in @learners {
    (day, night) = @model.day_and_night(which)
    hours = learner.client.get("/learners/{learner.id}/hours")
    expect (hours.int_at("day_minutes"), hours.int_at("night_minutes")) == (day, night)
    expect hours.json_at("is_complete") == "{night >= 60 and day + night >= 180}"
    if night >= 60 { continue }

    expect report.int_at("items.{line}.learner.id") == learner.id
    expect report.int_at("items.{line}.night_minutes_lacking") == 60 - night
    listed = List.filled_by(report.int_at("items.{line}.instructors.size"), i => {
      report.int_at("items.{line}.instructors.{i}.id")
    })

    taught = @model.lessons.filter(lesson => lesson.booking.learner == which)
    expect Set.of(listed) == Set.of(taught.map(each => @instructors[each.booking.instructor].id))
    line += 1
  }

  expect report.int_at("items.size") == line
}

type Actions = List<Action> where it.size <= 16

test "the server agrees with a minute-by-minute model" (actions: Actions) {
  set_time_limit(5m)
  with_server(() => {
    var world = World.new()
    for action in actions {
      world.act(action)
      world.compare()
    }
  })
}
