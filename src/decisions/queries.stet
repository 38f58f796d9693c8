// Inputs that refuse unknown parameters in a URL. The library would ignore them, and a curator who
// put an option there would get a decision that they didn't mean.
import error
import url
import server/http { Request }

pub data NoQuery {}

pub NoQuery is http.Input {
  source = :query

  fn read(request: Request, _name: Str) -> NoQuery {
    refuse_all_but(request, [])
    NoQuery {}
  }
}

pub data OnlyFrom {}

pub OnlyFrom is http.Input {
  source = :query

  fn read(request: Request, _name: Str) -> OnlyFrom {
    refuse_all_but(request, ["from"])
    OnlyFrom {}
  }
}

fn refuse_all_but(request: Request, known: [Str]) {
  query = request.target().cut('?').1 else return
  if url.parse_query(query).first_where(it => not known.has(it.name)) is some(unknown) {
    fail error.with_field(error.bad_request("isn't taken in this URL"), unknown.name)
  }
}
