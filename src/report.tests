import ./recording { Name, Time }
import ./replay { Suppressed }

fn posting(name: Name, vector: Vector, at_ns: Time) -> Posting { Posting { name, vector, at_ns } }

// Under `ignoring`, the notifications are at 10 and at 110, and nothing delivers "tail".
fn sample() -> Recording {
  Recording([
    posting("first", 33, 0),
    posting("rider", 32, 4),
    posting("stranded", 32, 20),
    posting("waker", 33, 100),
    posting("tail", 34, 120),
  ])
}

const ignoring = Policy { window_ns: 10, suppress_ns: 50, while_suppressed: :ignore }
const deferring = Policy { window_ns: 10, suppress_ns: 50, while_suppressed: :defer }

fn Report.named(self) -> List<(Text, Int?)> {
  @flagged.map(one => (copy one.posting.name, one.wait_ns))
}

test "late and lost postings are flagged by name, and a loss decides the verdict" {
  found = report(sample(), ignoring, 10)
  expect found.named() == [("stranded", some(90)), ("tail", none)]
  expect found is Report { verdict: :lost, notification_count: 2, late_count: 1, lost_count: 1, .. }
}

test "a wait that equals the bound isn't late" {
  expect report(sample(), deferring, 40).verdict == :pass

  found = report(sample(), deferring, 39)
  expect found.named() == [("stranded", some(40)), ("tail", some(40))]
  expect found is Report { verdict: :late, notification_count: 4, late_count: 2, lost_count: 0, .. }
}

test "an empty recording passes" {
  expect report(Recording([]), ignoring, 0) is Report { verdict: :pass, notification_count: 0, .. }
}
