// Postings, and the ranges of generated values, that the tests share.
import ./recording { Name, Posting, Time, Vector }

pub fn posting(name: Name, vector: Vector, at_ns: Time) -> Posting {
  Posting { name, vector, at_ns }
}

// Names each posting for its place in the list: "p0", "p1" and so on.
pub fn numbered(posted: [(Vector, Time)]) -> List<Posting> {
  List.filled_by(posted.size, n => posting("p{n}", posted[n].0, posted[n].1))
}

pub fn on_vector_33(times: [Time]) -> List<Posting> { numbered(times.map(at_ns => (33, at_ns))) }

// Returns that many postings, 100 ns apart.
pub fn steady(count: Size) -> List<Posting> {
  on_vector_33(List.filled_by(count, n => Time(100 * n)))
}

// Under a window of 10 and a suppression of 50, "stranded" and "tail" come while it's suppressed.
// They're listed out of order, as a tracer might write them.
pub const sample_postings: List<Posting> = [
  posting("waker", 33, 100),
  posting("first", 33, 0),
  posting("tail", 34, 120),
  posting("rider", 32, 4),
  posting("stranded", 32, 20),
]

// These are narrow, so that postings often share a vector, an instant or a window. The model in
// replay.tests stops at 100 ns, so every notification has to come before that.
pub type FewVectors = u16 where it <= 4
pub type Few = Int where 0 <= it <= 4
pub type Early = Int where 0 <= it <= 60
pub type Short = Int where 0 <= it <= 12
pub type Period = Int where 1 <= it <= 30
