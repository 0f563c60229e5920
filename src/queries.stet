// The library ignores a query parameter that isn't read, so `?redo=true` would be taken for a plain
// delivery. A claim in main.stet has every route refuse those that it doesn't take.
import error
import url
import server/http

// The names of the parameters that a route takes.
pub trait Parameters { const names: [Str] }

// A handler's input that refuses any parameter but these. Inputs are read in order, so put it after
// the one that reads them, and before the body.
pub type Only<Taken> {}

pub Only<Taken: Parameters> is http.Input {
  source = :query
  fn read(request: http.Request, _name: Str) -> Only<Taken> {
    refuse_others(request, Taken.names)
    Only<Taken> {}
  }
}

pub type NoParameters {}
pub NoParameters is Parameters { names = [] }

pub type NoQuery = Only<NoParameters>

fn refuse_others(request: http.Request, taken: [Str]) {
  claim succeeds == every parameter in parameters_of(request) { taken.has(parameter.name) }

  for parameter in parameters_of(request) {
    if not taken.has(parameter.name) {
      fail error.with_field(error.bad_request("isn't a parameter of this route"), parameter.name)
    }
  }
}

fn parameters_of(request: http.Request) -> List<url.Param> {
  (_, query) = request.target().cut('?')
  url.parse_query(query else "")
}
