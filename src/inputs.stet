// What several routes read from a request.
import server/owned

// A station's name, or a channel's.
pub type Name = Text where 1 <= it.char_count() <= 100

// Reads a list's `after` and `limit` from the query string.
pub type Paging = owned.Wanted<100>
