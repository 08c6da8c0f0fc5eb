import ./bounds { VectorBound }
import ./replay { Suppressed }
import ./samples { Early, FewVectors, Short, posting, sample_postings }

// Under `ignoring`, the notifications are at 10 and at 110, and nothing delivers "tail".
fn sample() -> Recording { Recording(sample_postings) }

const ignoring = Policy { window_ns: 10, suppress_ns: 50, while_suppressed: :ignore }
const deferring = Policy { window_ns: 10, suppress_ns: 50, while_suppressed: :defer }

fn Report.named(self) -> List<(Text, Int?)> {
  @flagged.map(one => (copy one.posting.name, one.wait_ns))
}

test "late and lost postings are flagged by name, and a loss decides the verdict" {
  found = report(sample(), ignoring, Bounds(10))
  expect found.named() == [("stranded", some(90)), ("tail", none)]
  expect found is Report { verdict: :lost, notification_count: 2, late_count: 1, lost_count: 1, .. }
}

test "a wait that equals the bound isn't late" {
  expect report(sample(), deferring, Bounds(40)).verdict == :pass

  found = report(sample(), deferring, Bounds(39))
  expect found.named() == [("stranded", some(40)), ("tail", some(40))]
  expect found is Report { verdict: :late, notification_count: 4, late_count: 2, lost_count: 0, .. }
}

fn bounds_of(general_ns: Span, listed: [(Vector, Span)]) -> Bounds {
  Bounds(general_ns, listed.map(one => VectorBound { vector: one.0, latency_bound_ns: one.1 }))
}

test "a vector's own bound may be looser or tighter than the general one" {
  looser = report(sample(), deferring, bounds_of(10, [(34, 45), (32, 42)]))
  expect looser is Report { verdict: :pass, worst_wait_ns: some(40), headroom_ns: some(0), .. }
  expect looser.vectors.map(line => line.latency_bound_ns) == [42, 10, 45]

  tighter = report(sample(), deferring, bounds_of(100, [(33, 9), (7, 0)]))
  expect tighter.named() == [("first", some(10)), ("waker", some(10))]
  expect tighter is Report { verdict: :late, worst_wait_ns: some(40), headroom_ns: some(-1), .. }
}

test "an empty recording passes" {
  expect report(Recording([]), ignoring, Bounds(0))
    is Report { verdict: :pass, notification_count: 0, .. }
}

test "the headroom is what the closest delivered posting had left of its bound" {
  expect report(sample(), deferring, Bounds(45)).headroom_ns == 5
  expect report(sample(), deferring, Bounds(40)).headroom_ns == 0
  expect report(sample(), ignoring, Bounds(10)).headroom_ns == -80
  expect report(sample(), ignoring, Bounds(100))
    is Report { verdict: :lost, headroom_ns: some(10), .. }
  expect report(Recording([]), ignoring, Bounds(10)).headroom_ns is none
}

test "each vector has its worst wait, unless all of its postings were lost" {
  found = report(sample(), ignoring, Bounds(10))
  expect found.worst_wait_ns == 90
  line = VectorReport { vector: 32, window_ns: 10, max_pending: 0, latency_bound_ns: 10 }
  expect found.vectors == [
    VectorReport { ..line, vector: 32, posting_count: 2, late_count: 1, worst_wait_ns: 90 },
    VectorReport { ..line, vector: 33, posting_count: 2, worst_wait_ns: 10 },
    VectorReport { ..line, vector: 34, posting_count: 1, lost_count: 1 },
  ]
}

test "a line shows its vector's own settings, and a vector that wasn't posted gets none" {
  entries: List<Tuning> = [
    Tuning { vector: 7, window_ns: 0, max_pending: 1 },
    Tuning { vector: 33, window_ns: 5, max_pending: 0 },
  ]

  found = report(
    sample(),
    Policy { ..deferring, max_pending: 9, vectors: json.AsText(entries) },
    Bounds(10),
  )
  expect found.vectors.map(line => "{line.vector} {line.window_ns} {line.max_pending}")
    == ["32 10 9", "33 5 0", "34 10 9"]
}

test "the vectors' lines add up to the totals" (
  posted: List<(FewVectors, Early)>,
  window_ns: Short,
  suppress_ns: Short,
  while_suppressed: Suppressed,
  bound_ns: Short,
  listed: List<(FewVectors, Short)>,
) {
  recorded = Recording(posted.map(((vector, at_ns)) => posting("any", vector, at_ns)))
  bounds = bounds_of(bound_ns, listed.map(one => (one.0, one.1)))
  found = report(recorded, Policy { window_ns, suppress_ns, while_suppressed }, bounds)
  expect found.vectors.map(line => line.vector) == Set.of(posted.map(one => one.0)).keys().sorted()
  expect found.vectors.filter_map(line => line.worst_wait_ns).max() == found.worst_wait_ns
  expect found.vectors.sum(line => line.late_count) == found.late_count
  expect found.vectors.sum(line => line.lost_count) == found.lost_count
  for line in found.vectors {
    own = found.flagged.filter(one => one.posting.vector == line.vector)
    expect line.posting_count == posted.count(one => one.0 == line.vector)
    expect (line.late_count > 0) == ((line.worst_wait_ns else 0) > line.latency_bound_ns)
    expect line.late_count == own.count(one => one.wait_ns is not none)
    expect line.lost_count == own.count(one => one.wait_ns is none)
  }
}
