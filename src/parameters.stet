// The query names that each route takes. The library would skip any other, so every caller in
// src/access.stet refuses those. A handler that reads a new name has to be listed here.
import url
import server/http

fn taken_by(method: Str, route: Str) -> List<Text> {
  if method == "DELETE" and route == "/collections/:id/pages" { return ["address"] }
  if method is not "GET" | "HEAD" { return [] }
  match route {
    "/report" => ["page", "at", "window_seconds", "reader"]
    "/collections/:id/report" => ["at", "window_seconds", "reader", "limit"]
    "/captures" => ["address", "after", "limit"]
    "/accounts" | "/collections" | "/collections/:id/pages" | "/revisits/orphaned" => [
      "after", "limit",
    ]
    else => []
  }
}

// A request's parameters, in order.
pub data Parameters { taken: List<url.Param>, unknown: List<url.Param> }

pub fn of(request: http.Request) -> Parameters {
  names = taken_by(request.method, request.route())
  (_, query) = request.target().cut('?')
  sent = url.parse_query(query else "")
  Parameters {
    taken: sent.filter(it => names.has(it.name)),
    unknown: sent.filter(it => not names.has(it.name)),
  }
}
