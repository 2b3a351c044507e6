// The steps that every request but a health check goes through, whatever its route.
import error
import url
import server/http { Arrived, OrderSteps }
import ./access { Bearer }

pub data InOrder {}

pub InOrder is http.Order<Bearer> {
  fn answer(self, edit arrived: Arrived<Bearer>, steps: OrderSteps<Bearer>) -> http.Response {
    arrived.require_path()
    route = arrived.require_route()

    // Mail programs add parameters to a link, so an open route ignores them.
    if not route.needs_caller { return arrived.run(steps, route) }

    // Someone who has no valid token gets 401, whatever their query.
    caller = arrived.caller()
    if caller is none { arrived.require_caller() }
    check_query(arrived.request().target(), parameters_of(route.writes, arrived.pattern(route)))

    arrived.run(steps, route) catch e {
      fail if caller is some(bearer) { access.as_401_if_token_ended(e, bearer) } else { e }
    }
  }
}

// The library would ignore a parameter that the handler doesn't read.
fn check_query(target: Str, known: [Str]) {
  query = target.cut('?').1 else return
  for parameter in url.parse_query(query) {
    if not known.has(parameter.name) {
      refusal = error.bad_request("isn't a parameter of this route", code: "unknown_parameter")
      fail error.with_field(refusal, parameter.name)
    }
  }
}

// These are the fields of each handler's query. A route that isn't listed takes none.
table parameters_of(writes: Bool, pattern: Str) -> List<Str> {
  false | "/accounts"                => ["role", "after", "limit"]
  false | "/certificates"            => ["learner_id", "status", "after", "limit"]
  false | "/lessons"                 => ["learner_id", "instructor_id", "status", "after", "limit"]
  false | "/locations"               => ["after", "limit"]
  false | "/locations/:id/sun-times" => ["from", "to", "after", "limit"]
  false | "/reports/night-shortfall" => ["after", "limit"]
  _     | _                          => []
}
