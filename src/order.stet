// The steps that every request but a health check goes through, whatever its route.
import server/http { Arrived, OrderSteps }
import ./access { Bearer }

pub data InOrder {}

pub InOrder is http.Order<Bearer> {
  fn answer(self, edit arrived: Arrived<Bearer>, steps: OrderSteps<Bearer>) -> http.Response {
    arrived.require_path()
    route = arrived.require_route()
    if not route.needs_caller { return arrived.run(steps, route) }

    // This leaves a caller who has no valid token for `run` to refuse.
    bearer = arrived.caller() else return arrived.run(steps, route)

    // If a request has waited for three seconds, the library looks its token up again. When that's
    // gone, it answers 503, which would invite a retry.
    arrived.run(steps, route) catch e {
      if e.cause is :not_started { access.check_token(bearer) }
      fail e
    }
  }
}
