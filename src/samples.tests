// Postings, and the ranges of generated values, that the tests share.
import ./recording { Name, Posting, Time, Vector }

pub fn posting(name: Name, vector: Vector, at_ns: Time) -> Posting {
  Posting { name, vector, at_ns }
}

// Under a window of 10 and a suppression of 50, "stranded" and "tail" come while it's suppressed.
// They're listed out of order, as a tracer might write them.
pub const sample_postings: List<Posting> = [
  posting("waker", 33, 100),
  posting("first", 33, 0),
  posting("tail", 34, 120),
  posting("rider", 32, 4),
  posting("stranded", 32, 20),
]

// These are narrow, so that postings often share a vector, an instant or a window. The model in
// replay.tests stops at 100 ns, so every notification has to come before that.
pub type FewVectors = u16 where it <= 4
pub type Few = Int where 0 <= it <= 4
pub type Early = Int where 0 <= it <= 60
pub type Short = Int where 0 <= it <= 12
pub type Period = Int where 1 <= it <= 30
