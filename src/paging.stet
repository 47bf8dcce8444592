// How a caller asks for one page of a list.
import server/http

type PageSize = Int where 1 <= it <= 10_000
pub data Page { cursor: Text = "", limit: PageSize = 1_000 }
pub Page is http.Query
