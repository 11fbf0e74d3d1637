import server/http

pub type PageSize = Int where 1 <= it <= 200

// The query of a list. `from` is the `next` of the page before.
pub data Paging { from: Text = "", limit: PageSize = 50 }
pub Paging is http.Query
