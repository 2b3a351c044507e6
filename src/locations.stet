// The routes for the places where lessons are given.
import error
import json { Json }
import sql { Row }
import tzdata
import server/db { Page, Tx }
import server/http { Created }
import server/owned
import server/row_ids { Id }
import server/verbs { Verbs }
import ./access { Admin, Locations, User }
import ./fields { Name, NewName }
import ./query_parameters

pub fn add_routes(edit router: access.Router) {
  router.read("GET /locations", list_locations)
  router.change("POST /locations", add_location)
  router.change("PATCH /locations/:id", rename_location)
}

data Location is Json, Row { id: Id<Locations>, name: Text, time_zone: Text }

pub const list_parameters = query_parameters.of_list("/locations")

fn list_locations(_: User, paging: owned.Wanted<100>) -> Page<Location> {
  db.page<Location>(access.locations(), "id", paging.page())
}

// Fails with 404 if there's no such location.
pub fn check_exists(edit tx: Tx, id: Int) {
  _ = error.found(tx.find<Location>(access.locations(), id))
}

type ZoneName = Text where tzdata.load(it) is not none, "must be a time zone, such as Europe/London"
data NewLocation is Json { name: Name, time_zone: ZoneName }

fn add_location(admin: Admin, edit tx: Tx, new: NewLocation) -> Created<Location> {
  added = tx.execute_one<Location>("""
    insert into {access.locations_for_admin(admin)} (name, time_zone)
    values ({new.name}, {new.time_zone})
    on conflict (name) do nothing returning *
    """)
  Created(added else fail name_taken())
}

// The unique index decides, since a search wouldn't see a location that's being added just now.
fn rename_location(admin: Admin, edit tx: Tx, id: Int, new: NewName) -> Location {
  renamed = tx.execute_one<Location>("""
    update {access.locations_for_admin(admin)} set name = {new.name} where id = {id} returning *
    """) catch error.Error { cause: :duplicate("location_name_key"), .. } {
    fail name_taken()
  }

  error.found(renamed)
}

fn name_taken() -> error.Error {
  error.conflict("Another location has that name.", code: "name_taken")
}
