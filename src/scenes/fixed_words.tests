// Filters that compare a field with a word that it never has.
import filters
import json
import keys { KeyChecks }
import server/scenarios { Reply }
import /src/main { with_server }
import ./helpers {
  ann_with_three_runs, database_keys, expect_refusal, filtered, policies_in, sign_up,
}

with scenarios
with Keys, KeyChecks = database_keys()

table TextField    | words: [Str] {
  verdict          | ["pass", "late", "lost"]
  status           | ["queued", "done"]
  while_suppressed | ["defer", "ignore"]
  policy           | []
  device           | []
}

const spellings: [Str] = [
  "pass",
  "late",
  "lost",
  "queued",
  "done",
  "defer",
  "ignore",
  "masked",
  "Lost",
  "DONE",
  "los",
  "passed",
  "late ",
  "",
  "null",
  "status",
  `{word}`,
  "l'é",
]

type Spelling = Size where it < spellings.size

// Ways to compare FIELD with WORD. GOOD is a word that the field may have.
table Term         | pattern: Str                      | needs_own_word: Bool {
  equal            | "FIELD = WORD"                    | true
  mirrored         | "WORD = FIELD"                    | true
  unequal          | "FIELD != WORD"                   | true
  mirrored_unequal | "WORD != FIELD"                   | true
  listed_first     | "FIELD in (WORD, GOOD)"           | true
  listed_last      | "FIELD not in (GOOD, GOOD, WORD)" | true
  less             | "FIELD < WORD"                    | false
  at_least         | "FIELD >= WORD"                   | false
  contains         | "WORD contains FIELD"             | false
  starts_with      | "FIELD starts_with WORD"          | false
  like             | "FIELD not like WORD"             | false
}

// Ways to put a filter inside a larger one, including those in which it can't affect the answer.
table Layer | pattern: Str {
  negated   | "not (INNER)"
  first     | `(INNER) and status = "done"`
  last      | `verdict = "late" or (INNER)`
  between   | "verdict != null and (INNER) and verdict != status"
  unreached | "true or (INNER)"
}

type Layers = List<Layer> where it.size <= 12
data DrawnFilter { field: TextField, term: Term, spelling: Spelling, layers: Layers }

fn DrawnFilter.text(self) -> Text {
  var text = @term.pattern
    .replace("FIELD", @field.name)
    .replace("GOOD", json.quote(@field.words.first() else "short"))
    .replace("WORD", json.quote(spellings[@spelling]))
  for layer in @layers { text = layer.pattern.replace("INNER", text) }
  text
}

// Tests each of the listed runs against the filter in memory.
fn policies_matching(listed: Reply, filter: Str) -> List<Text> {
  var found = List<Text>()
  for index, name in policies_in(listed) {
    var run = filters.Record()
    for field in TextField.all {
      run[field.name] = :text(listed.text_at("items.{index}.{field.name}"))
    }

    if filters.parse(filter).matches(run) else panic("it has only these fields") {
      found.push(name)
    }
  }

  found
}

test "a filter with a misspelled word is refused, whether or not there are runs" {
  with_server(() => {
    ann = ann_with_three_runs()
    refusal = filtered(ann, `verdict = "Lost"`)
    expect_refusal(refusal, ["verdict", "Lost", "pass", "late", "lost"])
    expect filtered(sign_up("bo"), `verdict = "Lost"`).body == refusal.body

    for filter in [
      `verdict != "passed"`,
      `"Lost" = verdict`,
      `verdict in ("late", "loss")`,
      `verdict = ""`,
      `status = "pass"`,
      `not (while_suppressed = "drop")`,
      `device = "virtio-net" and (late_count > 99 or status = "Queued")`,
    ] {
      expect filtered(ann, filter).status() == 400
    }
  })
}

test "a filter may have a field's own words, null, other fields, other operators and free text" {
  with_server(() => {
    ann = ann_with_three_runs()
    expect policies_in(filtered(ann, `verdict = "lost"`)) == ["masked"]
    expect policies_in(filtered(ann, `verdict in ("late", "lost")`)) == ["long", "masked"]
    expect policies_in(filtered(ann, `verdict starts_with "l"`)) == ["long", "masked"]
    expect policies_in(filtered(ann, "verdict != null")) == ["long", "masked", "short"]
    for filter in ["verdict = status", `policy = "Lost"`, `device = "Virtio-Net"`] {
      expect policies_in(filtered(ann, filter)).is_empty()
    }
  })
}

test "a filter is refused just if it has a wrong word, and else finds the runs that match" (
  drawn: List<DrawnFilter>,
) {
  set_time_limit(2m)
  with_server(() => {
    ann = ann_with_three_runs()
    listed = ann.get("/runs")
    for one in drawn {
      (word, allowed) = (spellings[one.spelling], one.field.words)
      reply = filtered(ann, one.text())
      if one.term.needs_own_word and not allowed.is_empty() and not allowed.has(word) {
        expect_refusal(reply, [one.field.name, word])
        expect_refusal(reply, allowed)
      } else {
        expect policies_in(reply) == policies_matching(listed, one.text())
      }
    }
  })
}
