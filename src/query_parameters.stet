// Refuses a query parameter that its route doesn't take, which the library would ignore. A module
// lists its route's parameters beside the handler that reads them, and main.stet gathers those.
import error
import url

// The query parameters of the GET route with this pattern.
pub data Parameters { pattern: Text, names: List<Text> }

// A list takes its filters, and the two parameters that choose a page.
pub fn of_list(pattern: Str, filters: List<Text> = []) -> Parameters {
  Parameters { pattern, names: filters + ["after", "limit"] }
}

// Fails for the first parameter in `target` that isn't one of `known`.
pub fn refuse_unknown(target: Str, known: [Text]) {
  query = target.cut('?').1 else return
  for parameter in url.parse_query(query) {
    if not known.has(parameter.name) {
      refusal = error.bad_request("isn't a parameter of this route", code: "unknown_parameter")
      fail error.with_field(refusal, parameter.name)
    }
  }
}
