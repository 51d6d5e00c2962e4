// Refuses a query parameter that its route doesn't take, which the library would ignore. It may be
// a misspelling, or the rest of a path whose ? wasn't escaped.
import error
import url
import server/http

// The fields of each route's `http.Query`, written out by hand since the router doesn't tell them.
// A route that isn't here takes none, so add any new route or field. queries.tests tries them all.
fn parameters_of(method: Str, pattern: Str) -> List<Str> {
  if method is not ("GET" | "HEAD") { return [] }
  match pattern {
    "/members" | "/packs" | "/packs/:pack/entries" | "/realms" => ["from", "limit"]
    "/realms/:realm/tree" | "/realms/:realm/tree/*" => ["version", "recursive", "from", "limit"]
    "/realms/:realm/files/*" | "/realms/:realm/origin/*" => ["version"]
    "/realms/:realm/changes" => ["since", "version", "from", "limit"]
    else => []
  }
}

fn has_unknown_parameter(request: http.Request, pattern: Str) -> Bool {
  query = request.target().cut('?').1 else return false
  known = parameters_of(request.method, pattern)
  url.parse_query(query).any(parameter => not known.has(parameter.name))
}

// The usual order of refusals, with this one just after the 401. Health checks don't come here.
pub data KnownOnly {}

pub KnownOnly is http.Order<Text> {
  fn answer(self, edit arrived: http.Arrived<Text>, steps: http.OrderSteps<Text>) -> http.Response {
    arrived.require_path()
    route = arrived.require_route()
    pattern = arrived.pattern(route)
    if pattern != "/login" and has_unknown_parameter(arrived.request(), pattern) {
      if route.needs_caller and arrived.caller() is none { arrived.require_caller() }
      fail error.bad_request(
        "The query has a parameter that this route doesn't take. In a path, write ? as %3F."
      )
    }

    arrived.run(steps, route)
  }
}
