import json

fn posting(name: Name, at_ns: Time) -> Posting { Posting { name, vector: 32, at_ns } }

test "postings are put in order of time, and ties keep their order" {
  sorted = Recording([posting("c", 9), posting("b", 5), posting("a", 5), posting("d", 0)])
  expect sorted.postings.map(each => each.name) == ["d", "b", "a", "c"]
}

test "a name that's used twice is found" {
  expect find_repeated_name([]) is none
  expect find_repeated_name([posting("a", 1), posting("b", 1)]) is none
  expect find_repeated_name([posting("a", 1), posting("b", 2), posting("a", 3)]) == 2
}

test "a posting that's out of range isn't read" {
  expect json.try_decode<Posting>(`{"name":"a","vector":65535,"at_ns":0}`) is not none
  expect json.try_decode<Posting>(
    each(
      `{"name":"","vector":1,"at_ns":0}`,
      `{"name":"a\u0000","vector":1,"at_ns":0}`,
      `{"name":"a","vector":65536,"at_ns":0}`,
      `{"name":"a","vector":1,"at_ns":-1}`,
      `{"name":"a","vector":1,"at_ns":4000000000000000001}`,
    )
  ) is none
}

test "a recording reads back as it was saved" (postings: List<Posting>) {
  saved = Recording(postings)
  expect json.decode<Recording>(json.encode(saved)) == saved
}
