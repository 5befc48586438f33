import server/http

pub type PageSize = Int where 1 <= it <= 1000

// The query of a route that lists things. `from` is the previous page's `next`.
pub data PageWanted { from: Text = "", limit: PageSize = 100 }
pub PageWanted is http.Query
