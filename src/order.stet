// The steps that every request but a health check goes through, whatever its route.
import server/http { Arrived, OrderSteps }
import ./access { Bearer }
import ./query_parameters { Parameters }

// A route that writes, or that isn't in `parameters`, takes no query parameters.
pub data InOrder { parameters: List<Parameters> }

pub InOrder is http.Order<Bearer> {
  fn answer(self, edit arrived: Arrived<Bearer>, steps: OrderSteps<Bearer>) -> http.Response {
    arrived.require_path()
    route = arrived.require_route()

    // Mail programs add parameters to a link, so an open route ignores them.
    if not route.needs_caller { return arrived.run(steps, route) }

    // Someone who has no valid token gets 401, whatever their query.
    caller = arrived.caller()
    if caller is none { arrived.require_caller() }
    known: [Text] = if route.writes { [] } else { @parameters_of(arrived.pattern(route)) }
    query_parameters.refuse_unknown(arrived.request().target(), known)

    arrived.run(steps, route) catch e {
      fail if caller is some(bearer) { access.as_401_if_token_ended(e, bearer) } else { e }
    }
  }
}

fn InOrder.parameters_of(self, pattern: Str) -> [Text] {
  listed = @parameters.first_where(each => each.pattern == pattern) else return []
  listed.names
}
