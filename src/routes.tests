// Helpers for the tests that send something to every route.
import server/test_db

pub const everyone: Str = "admin surveyor crew clerk"

// Each route, and who may call it.
pub const routes: List<(Text, Text)> = [
  ("GET /accounts", "admin"),
  ("POST /accounts", "admin"),
  ("POST /accounts/9/token", "admin"),
  ("DELETE /accounts/9/token", "admin"),
  ("GET /datums", everyone),
  ("POST /datums", "surveyor"),
  ("GET /markers", everyone),
  ("GET /markers/9", everyone),
  ("GET /markers/9/history", everyone),
  ("POST /markers", "surveyor"),
  ("POST /markers/9/correct", "surveyor"),
  ("POST /markers/9/merge", "surveyor"),
  ("POST /markers/9/retire", "surveyor"),
  ("DELETE /markers/9", "surveyor"),
  ("GET /buildings", everyone),
  ("GET /buildings/9", everyone),
  ("POST /buildings", "surveyor clerk"),
  ("PUT /buildings/9/address", "surveyor clerk"),
  ("PUT /buildings/9/flood-level", "surveyor clerk"),
  ("DELETE /buildings/9", "surveyor clerk"),
  ("GET /readings", everyone),
  ("GET /readings/9", everyone),
  ("POST /readings", "surveyor crew"),
  ("DELETE /readings/9", "surveyor"),
  ("GET /reports", "surveyor clerk"),
  ("GET /reports/9", "surveyor clerk"),
  ("POST /reports/9/sign", "surveyor"),
  ("GET /crossings", "surveyor clerk"),
  ("GET /relevelings", "surveyor clerk"),
  ("GET /relevelings/9", "surveyor clerk"),
  ("GET /relevelings/9/buildings", "surveyor clerk"),
  ("POST /relevelings", "surveyor"),
  ("POST /relevelings/9/apply", "surveyor"),
  ("DELETE /relevelings/9", "surveyor"),
]

// Returns rows that a refused request has to leave alone.
pub fn register_rows() -> List<List<Text?>> {
  test_db.rows("""
    select report::text from report union all select marker::text from marker
    union all select marker_change::text from marker_change
    union all select releveling::text from releveling
    union all select building::text from building order by 1
    """)
}
