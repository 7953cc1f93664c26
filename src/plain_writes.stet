// No write takes a query or a condition. Whoever sends one expects it to hold the write back, as
// with ?dry_run=1 or If-Match, so ignoring it would save what they didn't mean to.
import error
import server/http { HeaderToRead, Request }

const conditions: List<Text> = ["if-match", "if-none-match", "if-unmodified-since"]

pub fn require_plain(request: Request) {
  if has_query(request.target()) { fail error.bad_request("a write can't have a query") }

  if conditions.any(name => has_header(request, name)) {
    fail error.bad_request(
      "a write can't have an If-Match, If-None-Match or If-Unmodified-Since header"
    )
  }
}

fn has_query(target: Str) -> Bool { target.cut('?').1 is some(query) and not query.is_empty() }

fn has_header(request: Request, name: Str) -> Bool {
  value = request.header_bytes(HeaderToRead.of(name)) catch error.Error { status: 400, .. } {
    return true  // It was sent twice.
  }

  value is not none
}
