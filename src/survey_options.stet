// The options that the survey routes take. Each is a field of just one of these records.
//
// If several values are bad, the first is reported. So a route lists its records in this order.
import error
import format
import url
import server/http { Request }
import ./survey { Distance }

// An end that's empty is the same as one that's left out. Any other option has to have a value.
pub data StretchQuery is http.Query { from_m: Distance?, to_m: Distance? }

pub type Area = F64 where it >= 0.0
pub data AreaQuery is http.Query { min_area_m2: Area = 0.0 }

pub data TimeQuery { at: Moment? }
pub TimeQuery is http.Query { null_is_none = false }

pub type WindowMinutes = Int where 1 <= it <= 24 * 60
pub data WindowQuery { window_minutes: WindowMinutes? }
pub WindowQuery is http.Query { null_is_none = false }

pub fn names_in<T: http.Query>(_query: T) -> List<Str> {
  format.names_of<T, http.InQuery>() catch _ { panic("a query is a plain record") }
}

// A record skips the names that it lacks, so a misspelled option would get its default. `known` has
// the `names_in` each of the route's records.
pub fn refuse_unknown_options(request: Request, known: [Str]) {
  (_, query) = request.target().cut('?')
  for option in url.parse_query(query else "") {
    if known.has(option.name) { continue }
    fail error.with_field(
      error.bad_request("isn't a known option", code: "unknown_name"),
      option.name,
    )
  }
}
