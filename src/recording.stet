// A recording is the content of a trace: the interrupts that a device posted, in order of time.
import json { Json }

// Nanoseconds from any origin. The range holds times since 1970, with room to add a wait.
pub type Time = Int where 0 <= it <= 4_000_000_000_000_000_000

pub type Vector = u16

// Postgres can't store a NUL, so a posting with one in its name could never be reported.
pub type Name = Text
  where 1 <= it.size <= 100 and not it.has(0), "must be 1 to 100 bytes, with no NUL"

pub data Posting is Json { name: Name, vector: Vector, at_ns: Time }

pub type Recording { pub readonly postings: List<Posting> }
  claim every i in 1..@postings.size { @postings[i - 1].at_ns <= @postings[i].at_ns }

pub Recording is Json { is_saved = true }

// A tracer that merges several CPUs' buffers may write postings out of order, so they're sorted.
// Those of one instant stay in the order given.
pub fn Recording.new(take postings: List<Posting>) -> Recording {
  claim is_permutation(result.postings, old postings)
  claim keeps_ties(result.postings, old postings, (a, b) => a.at_ns < b.at_ns)

  postings.sort_by_int(posting => posting.at_ns)
  Recording { postings }
}

// A report flags postings by name, so a trace may only use each name once. Returns the index of
// the first posting that repeats one.
pub fn find_repeated_name(postings: [Posting]) -> Int? {
  claim every later in 0..(result else postings.size) {
    every earlier in 0..later { postings[earlier].name != postings[later].name }
  }

  claim if result is some(later) {
    any earlier in 0..later { postings[earlier].name == postings[later].name }
  }

  var seen = Set<Str>()
  for index, posting in postings {
    invariant every name in seen {
      any earlier in 0..index { postings[earlier].name == name }
    }

    if seen.has(posting.name) { return index }
    seen.add(posting.name)
  }

  none
}
