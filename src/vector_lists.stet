// The rules for a request's list of entries by vector.
import error
import ./recording { Vector }

pub const max_entries = 256

// Fails the request if its list `field` has two entries for a vector, even if they agree.
pub fn refuse_repeats(field: Str, listed: [Vector]) {
  vector = lowest_repeated(listed) else return
  refusal = error.bad_request("lists vector {vector} twice", code: "repeated_vector")
  fail error.with_field(refusal, field)
}

fn lowest_repeated(listed: [Vector]) -> Vector? {
  listed.filter(vector => listed.count(other => other == vector) > 1).min()
}

expect lowest_repeated([]) is none
expect lowest_repeated([34, 33, 0]) is none
expect lowest_repeated([34, 33, 7, 34, 33]) == 33
