// A datum is a zero level that heights are measured from, such as NAVD88.
import error
import json { Json }
import sql { Row }
import unicode
import server/db { Page, Tx }
import server/http { Created, SignedIn }
import server/row_ids { Id }
import server/verbs { Verbs }
import ./access { Datums, Surveyor, Who }
import ./paging { NoFilter, Paging }
import ./words { Name }

pub fn add_routes(edit router: http.Router<Who>) {
  router.read("GET /datums", list_datums)
  router.change("POST /datums", add_datum)
}

pub data Datum is Json, Row { id: Id<Datums>, name: Text }

pub fn find(edit tx: Tx, id: Id<Datums>) -> Datum {
  tx.find<Datum>(access.datums(), id) else fail error.new(404, code: "no_such_datum")
}

fn list_datums(_: SignedIn<Who>, paging: Paging<NoFilter>) -> Page<Datum> {
  db.page<Datum>(access.datums(), "id", paging.page())
}

data NewDatum is Json { name: Name }

// If one datum were entered twice, its markers couldn't be merged. So names are compared loosely.
fn add_datum(surveyor: Surveyor, edit tx: Tx, new: NewDatum) -> Created<Datum> {
  added = tx.execute_one<Datum>("""
    insert into {access.edit_datums(surveyor)} (name, name_key)
    values ({new.name}, {unicode.name_key(new.name)})
    on conflict (name_key) do nothing returning *
    """)
  Created(added else fail error.conflict(code: "name_taken"))
}
