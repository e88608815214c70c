// The inputs that several routes read.
//
// The library skips a query or a body that a handler doesn't read. So a write to a plan takes one
// of these for each that it has no use for, and options in the wrong place are refused.
import error
import json { Json }
import url
import server/http { Request }

pub type PageSize = Int where 1 <= it <= 1_000

// Returns the names in the request's query, decoded and in order.
pub fn query_names(request: Request) -> List<Text> {
  (_, query) = request.target().cut('?')
  url.parse_query(query else return []).map(param => copy param.name)
}

// Take this ahead of a body, so that a refusal names what's in the query even if both are bad.
pub data NoQuery {}

pub NoQuery is http.Input {
  source = :query

  fn read(request: Request, _name: Str) -> NoQuery {
    name = query_names(request).first() else return NoQuery {}
    fail error.with_field(
      error.bad_request("can't be in the query, as this request takes none"),
      name,
    )
  }
}

// Some clients can't send an empty body, so `{}` is accepted too.
pub data NoBody {}

pub NoBody is http.Input {
  source = :body

  fn read(request: Request, _name: Str) -> NoBody {
    body = request.any_sent().text()  // This reads no names, so the opt-out skips no check.
    if not body.is_empty() and json.try_decode<Map<Text, json.RawJson>>(body)?.size != 0 {
      fail error.bad_request("this request takes no body, so send an empty one or \{}")
    }

    NoBody {}
  }
}
