// The body of a write that needs none. A handler that took no body would ignore whatever was sent.
import json { Json }
import server/http

// An empty body, or the JSON `{}`. Any other gets 400.
pub type NoFields {}

data EmptyObject is Json {}

pub NoFields is http.Input {
  source = :body
  fn read(request: http.Request, _name: Str) -> NoFields {
    sent = request.any_sent()
    if not sent.body().is_empty() { _ = sent.read<EmptyObject>() }
    NoFields {}
  }
}
