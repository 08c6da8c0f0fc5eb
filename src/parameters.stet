// Refuses a query parameter that its route doesn't take, which the server library would ignore.
import error
import url
import server/http

// A route that isn't listed takes none, so list a new one here if its handler reads the query.
fn taken_by(method: Str, pattern: Str) -> [Str] {
  if method != "GET" and method != "HEAD" { return [] }
  match pattern {
    "/runs" => ["after", "limit", "device", "policy", "verdict", "filter", "sort"]
    "/keys" | "/traces" | "/policies" | "/runs/:id/vectors" | "/runs/:id/flagged" => [
      "after", "limit",
    ]
    else => []
  }
}

// This comes before the route looks anything up, so a refusal can't show whether a row exists.
pub fn check(edit arrived: http.Arrived<Text>, route: http.Match) {
  (_, query) = arrived.request().target().cut('?')
  sent = url.parse_query(query else return)
  taken = taken_by(route.method, arrived.pattern(route))
  unknown = sent.first_where(parameter => not taken.has(parameter.name)) else return

  arrived.require_caller()  // A 401 comes first.
  refusal = error.bad_request("isn't a query parameter of this route", code: "unknown_name")
  fail error.with_field(refusal, unknown.name)
}
