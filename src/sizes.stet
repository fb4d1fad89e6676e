// How much one request may send, or ask for.
import server/http
import ./state { Name }

// How many segments one request may name. They're saved in one change, which other writers wait
// for.
pub const max_segments = 10_000

pub type SegmentIds = List<Name> where 1 <= it.size <= max_segments

// For the routes that take that many.
pub const bulk_options = http.Options { max_body: 4 << 20, time_limit: 1m }

pub type PageSize = Int where 1 <= it <= 1000
