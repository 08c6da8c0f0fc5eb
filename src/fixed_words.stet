// Refuses a filter that compares a field of fixed words with any other text. To the query library
// those fields are just text, so a misspelled word would match no run, as if there were none.
import error
import filters { Filter, Operand }
import json
import server/http { Request, Response }
import ./replay { Suppressed }
import ./report { Verdict }
import ./runs { Status }

// Returns none for a field that has no fixed words.
fn words_of(field: Str) -> List<Text>? {
  match field {
    "verdict" => Verdict.all.map(verdict => "{verdict.name}")
    "status" => Status.all.map(status => "{status.name}")
    "while_suppressed" => Suppressed.all.map(mode => "{mode.name}")
    else => none
  }
}

// The parser limits a filter's depth, and reads `a != b` as `not a = b`.
pub fn check(filter: Filter) {
  match filter {
    :all_of(parts) | :any_of(parts) | :none_of(parts) => for part in parts { check(part) }
    :compare(left, :equal, right) => {
      if right is :value(value) { check_word(left, value) }
      if left is :value(value) { check_word(right, value) }
    }
    :one_of(operand, values) => for value in values { check_word(operand, value) }
    :compare(_, _, _) | :is_null(_) => {}
    :exists(_, _) => {}  // A run has no relations, so the query library refuses this.
  }
}

fn check_word(operand: Operand, value: filters.Value) {
  :field(field) = operand else return
  :text(word) = value else return
  allowed = words_of(field.text) else return
  if allowed.has(word) { return }

  // An error's own message may be logged, so the engineer's text goes beside it.
  message = "{field.text} is never \"{word}\". Its words are {allowed.join(", ")}."
  fail error.with_sentence(error.bad_request(code: "unknown_word"), `{message}`, [
    ("message", message),
  ])
}

// Like `http.json_errors`, but it also shows what `check` found.
pub fn json_errors(request: Request, e: error.Error) -> Response {
  if e.client_code() == "unknown_word" and e.sentence() is some((_, [(_, message)])) {
    return http.json(
      e.status,
      json.object().put("error", message).put("code", e.client_code()).finish(),
    )
  }

  http.json_errors(request, e)
}
