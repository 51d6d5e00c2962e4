// How a long list comes in pages. A reply's `next` is a *cursor*, which the client sends back as
// `from` to get the following page.
//
// Lists of members, packs, entries and realms use the store's own cursors. Lists of a tree's paths
// use the ones here, and a preview puts its fingerprint in front of those.
import codec
import error
import server/http

pub type PageSize = Int where 1 <= it <= 10_000
pub const usual_page_size = 1_000

// `from` is a cursor, or "" for the first page. queries.stet lists these fields too.
pub data PageQuery is http.Query { from: Text = "", limit: PageSize = usual_page_size }

// What a search of a tree finds. `next_path` is where the following page starts.
pub data Page<T> { items: List<T>, next_path: Text? }

// It's the path in hex, so that it can go in a URL as it is.
pub fn cursor_at(path: Str) -> Text { codec.hex(path) }

pub fn path_in(cursor: Str) -> Text? { codec.from_hex(cursor)?.into_text() }

// Fails with 400 if a request's `from` couldn't be read.
pub fn check_from<T: Copy + Owned>(take start: T?) -> T {
  error.check_field("from", start, "must be a page's next")
}
