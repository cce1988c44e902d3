// How callers ask for one page of a list.
import server/http

pub const max_page_size = 200

pub type PageSize = Int where 1 <= it <= max_page_size

// `from` is the `next` of the page before.
pub data Wanted is http.Query { from: Text = "", limit: PageSize = 100 }
