// What every list reads from its query string.
import error
import format
import url
import server/db
import server/http
import server/owned

type Wanted = owned.Wanted<200>

// A list's `after` and `limit`. F is the record that has the list's filters.
//
// The library ignores a name that no input has, and takes an empty filter for one that wasn't sent.
// The caller would then mistake a longer list for the one that they asked for, so reading this
// refuses both.
pub type Paging<F> { wanted: Wanted }

pub data NoFilter is http.Query {}

const names<Q: http.Query>: List<Str> = format.names_of<Q, http.InQuery>()

pub Paging<F: http.Query> is http.Input {
  source = :query
  fn read(request: http.Request, _name: Str) -> Paging<F> {
    (_, query) = request.target().cut('?')
    for sent in url.parse_query(query else "") {
      if names<Wanted>.has(sent.name) { continue }
      if not names<F>.has(sent.name) {
        fail error.with_field(error.bad_request("this list has no such filter"), sent.name)
      }

      if sent.value.is_empty() {
        fail error.with_field(error.bad_request("it needs a value"), sent.name)
      }
    }

    Paging<F> { wanted: request.any_sent().read<Wanted>() }
  }
}

pub fn Paging.page(self) -> db.PageRequest { @wanted.page() }
