// What the routes share.
import error
import format
import json { Json }
import sql { Row }
import url
import server/http

// The reply to a request that adds a row.
pub data Added is Json, Row { id: Int }

// For the lists of payments and of adjustments.
pub data MoneyFilter is http.Query { family_id: Int? = none, provider_id: Int? = none }

pub fn MoneyFilter.apply<T: sql.Named>(self, take rows: sql.Rows<T>) -> sql.Rows<T> {
  if @family_id is some(id) { rows = rows.where("family_id = {id}") }
  if @provider_id is some(id) { rows = rows.where("provider_id = {id}") }
  rows
}

// ## Refusing what a route would ignore
// A caller who adds a filter that isn't there would otherwise have the route act on everything.

// A GET route that takes `after` and `limit` in its query, and perhaps some filters. A module has
// its `lists` next to its routes, and main passes them all to KnownNamesOnly.
pub data ListRoute { path: Text, filters: List<Text> = [] }

// F is the type of the handler's filter.
pub fn list_with<F: http.Query>(path: Str) -> ListRoute {
  ListRoute { path, filters: format.names_of<F, http.InQuery>().map(name => Text(name)) }
}

// Any other route takes no query.
pub data KnownNamesOnly { lists: List<ListRoute> }

pub KnownNamesOnly is http.Order<Text> {
  fn answer(self, edit arrived: http.Arrived<Text>, steps: http.OrderSteps<Text>) -> http.Response {
    arrived.require_path()
    route = arrived.require_route()
    known = @query_names(arrived.pattern(route), route.writes)
    if first_unknown(arrived.request(), known) is some(name) {
      arrived.require_caller()
      fail error.with_field(error.bad_request("isn't a name that this route's query takes"), name)
    }

    arrived.run(steps, route)
  }
}

fn KnownNamesOnly.query_names(self, pattern: Str, writes: Bool) -> List<Text> {
  if writes { return [] }
  list = @lists.first_where(list => list.path == pattern) else return []
  ["after", "limit"] + list.filters
}

fn first_unknown(request: http.Request, known: [Text]) -> Text? {
  (_, query) = request.target().cut('?')
  url.parse_query(try query).first_where(param => not known.has(param.name))?.name
}

data NoFields is Json {}

// For a route that needs no body, and takes only `{}`.
pub fn check_no_fields(body: http.Body) {
  if body.bytes.is_empty() { return }
  _ = json.decode_strict<NoFields>(body.bytes) catch _ {
    fail error.bad_request("this route takes no body but \{}")
  }
}
