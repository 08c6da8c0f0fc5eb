// Judges a replay against its latency bounds.
import json { Json }
import sql { Row }
import ./bounds { Bounds }
import ./recording { Posting, Recording, Vector }
import ./replay { PendingLimit, Policy, Replay, Span, Tuning, replay }

// `lost` outranks `late`.
pub type Verdict = pass | late | lost
pub Verdict is Json
pub Verdict is Row

// A posting that was late, or was lost and so has no wait. `position` is its index in the
// recording.
pub data Flagged { position: Size, posting: Posting, wait_ns: Int? }

// A lost posting has no wait, so `worst_wait_ns` is none if all of the vector's were lost.
pub data VectorReport {
  vector: Vector,
  posting_count: Int = 0,
  late_count: Int = 0,
  lost_count: Int = 0,
  worst_wait_ns: Int? = none,
  window_ns: Span,
  max_pending: PendingLimit,
  latency_bound_ns: Span,
}

pub VectorReport is Json { writes_null = true }
pub VectorReport is Row

// `headroom_ns` is the least that a delivered posting had left of its bound.
pub data Report {
  verdict: Verdict,
  notification_count: Size,
  late_count: Size,
  lost_count: Size,
  worst_wait_ns: Int?,
  headroom_ns: Int?,
  vectors: List<VectorReport>,
  flagged: List<Flagged>,
}

pub fn report(recorded: Recording, policy: Policy, bounds: Bounds) -> Report {
  spec all = recorded.postings
  spec replayed = replay(recorded, policy)

  // A job is tried until it works, so a report that crashed or hung would leave its run queued.
  claim never panics
  claim terminates

  // ## The flagged postings

  // Every posting that waited longer than its vector's bound is flagged, with its name and wait.
  claim every sent in replayed.notifications {
    every index in sent.first..sent.end {
      if sent.at_ns - all[index].at_ns > bounds.on(all[index].vector) {
        any one in result.flagged {
          one.position == index
            and one.posting == all[index]
            and one.wait_ns == sent.at_ns - all[index].at_ns
        }
      }
    }
  }

  // Every posting that no notification carried is flagged as lost.
  claim every index in 0..all.size {
    if not replayed.notifications.any(sent => sent.carries(index)) {
      any one in result.flagged {
        one.position == index and one.posting == all[index] and one.wait_ns is none
      }
    }
  }

  // Nothing else is flagged.
  claim every one in result.flagged {
    one.position < all.size and one.posting == all[one.position] and match one.wait_ns {
      some(wait) => wait > bounds.on(one.posting.vector) and any sent in replayed.notifications {
        sent.carries(one.position) and wait == sent.at_ns - one.posting.at_ns
      }
      none => every sent in replayed.notifications { not sent.carries(one.position) }
    }
  }

  // They're in the order that they were posted, so none is flagged twice.
  claim every later in 0..result.flagged.size {
    every earlier in 0..later {
      result.flagged[earlier].position < result.flagged[later].position
    }
  }

  // ## The verdict and the totals

  // The verdict follows from what's flagged.
  claim (result.verdict is :pass) == result.flagged.is_empty()
  claim (result.verdict is :lost) == result.flagged.any(one => one.wait_ns is none)

  // A run never passes while a posting is undelivered, or waits longer than its bound.
  claim (result.verdict is :pass) == (result.lost_count == 0 and (result.headroom_ns else 0) >= 0)

  // The counts agree with the replay, and with what's flagged.
  claim result.notification_count == replayed.notifications.size <= all.size
  claim result.lost_count == all.size - replayed.lost_from
  claim result.lost_count == result.flagged.count(one => one.wait_ns is none)
  claim result.late_count == result.flagged.size - result.lost_count

  // A run with a watchdog never shows a loss, or a wait of more than its period.
  claim if policy.watchdog_ns > 0 {
    result.lost_count == 0 and (result.worst_wait_ns else 0) <= policy.watchdog_ns
  }

  // No posting waited longer than the run's worst wait, and one of them waited just that long.
  claim every sent in replayed.notifications {
    every index in sent.first..sent.end {
      result.worst_wait_ns is some(worst) and sent.at_ns - all[index].at_ns <= worst
    }
  }

  claim if result.worst_wait_ns is some(worst) {
    any sent in replayed.notifications {
      any index in sent.first..sent.end { worst == sent.at_ns - all[index].at_ns }
    }
  }

  // No posting had less of its bound left than the run's headroom, and one had just that much.
  claim every sent in replayed.notifications {
    every index in sent.first..sent.end {
      result.headroom_ns is some(least)
        and least <= bounds.on(all[index].vector) - (sent.at_ns - all[index].at_ns)
    }
  }

  claim if result.headroom_ns is some(least) {
    any sent in replayed.notifications {
      any index in sent.first..sent.end {
        least == bounds.on(all[index].vector) - (sent.at_ns - all[index].at_ns)
      }
    }
  }

  // It's negative just if a posting was late.
  claim ((result.headroom_ns else 0) < 0) == (result.late_count > 0)

  // With one bound for all vectors, it's what the worst wait leaves of that.
  claim if bounds.vector_bounds.value.is_empty() {
    match result.worst_wait_ns {
      some(worst) => result.headroom_ns == bounds.latency_bound_ns - worst
      none => result.headroom_ns is none
    }
  }

  // ## The vectors' lines

  // No posting waited longer than its vector's worst wait, and one of them waited just that long.
  claim every sent in replayed.notifications {
    every index in sent.first..sent.end {
      any line in result.vectors {
        line.vector == all[index].vector and line.covers(sent.at_ns - all[index].at_ns)
      }
    }
  }

  claim every line in result.vectors {
    if line.worst_wait_ns is some(worst) {
      any sent in replayed.notifications {
        any index in sent.first..sent.end {
          all[index].vector == line.vector and worst == sent.at_ns - all[index].at_ns
        }
      }
    }
  }

  // Each vector that was posted has one line, lowest first, which counts just its own postings.
  claim every posting in all {
    any line in result.vectors { line.vector == posting.vector }
  }

  claim every later in 0..result.vectors.size {
    every earlier in 0..later {
      result.vectors[earlier].vector < result.vectors[later].vector
    }
  }

  claim every line in result.vectors {
    line.posting_count == all.count(posting => posting.vector == line.vector) > 0
      and line.late_count == late_among(result.flagged, line.vector)
      and line.lost_count == lost_among(result.flagged, line.vector)
  }

  // Each line shows the settings and the bound that applied to its vector.
  claim every line in result.vectors { line.shows(policy, bounds) }

  // A line counts late postings just if its worst wait is over its bound.
  claim every line in result.vectors { line.is_late_by_its_worst() }

  // The lines add up to the run's totals, and its headroom is the least of theirs.
  claim result.vectors.sum(line => line.posting_count) == all.size
  claim result.vectors.sum(line => line.late_count) == result.late_count
  claim result.vectors.sum(line => line.lost_count) == result.lost_count
  claim is_least_headroom(result.headroom_ns, result.vectors)

  outcome = replay(recorded, policy)
  waits = waits_in(recorded.postings, outcome)
  prove every index, wait in waits { (wait is none) == (index >= outcome.lost_from) }
  prove waits[..outcome.lost_from].count(wait => wait is none) == 0
  prove waits[outcome.lost_from..].count(wait => wait is none) == all.size - outcome.lost_from
  flagged = flag(recorded.postings, waits, bounds)
  lost_count = flagged.count(one => one.wait_ns is none)
  late_count = flagged.size - lost_count
  vectors = by_vector(recorded.postings, waits, policy, bounds)
  prove vectors.sum(line => line.late_count) == late_count
  prove (late_count > 0) == vectors.any(line => line.late_count > 0)
  Report {
    verdict: if lost_count > 0 { :lost } else if late_count > 0 { :late } else { :pass },
    notification_count: outcome.notifications.size,
    late_count,
    lost_count,
    worst_wait_ns: waits.filter_map(wait => wait).max(),
    headroom_ns: least_headroom(vectors),
    vectors,
    flagged,
  }
}

pub spec fn VectorReport.covers(self, wait_ns: Int) -> Bool {
  @worst_wait_ns is some(worst) and wait_ns <= worst
}

pub spec fn VectorReport.shows(self, policy: Policy, bounds: Bounds) -> Bool {
  own = policy.tuning_of(@vector)
  @window_ns == own.window_ns
    and @max_pending == own.max_pending
    and @latency_bound_ns == bounds.on(@vector)
}

pub spec fn VectorReport.is_late_by_its_worst(self) -> Bool {
  @late_count >= 0 and (@late_count > 0) == ((@worst_wait_ns else 0) > @latency_bound_ns)
}

pub spec fn is_least_headroom(headroom_ns: Int?, lines: [VectorReport]) -> Bool {
  every line in lines {
    if line.worst_wait_ns is some(worst) {
      headroom_ns is some(least) and least <= line.latency_bound_ns - worst
    }
  }
    and if headroom_ns is some(least) {
      any line in lines {
        line.worst_wait_ns is some(worst) and least == line.latency_bound_ns - worst
      }
    }
}

pub spec fn late_among(flagged: [Flagged], vector: Vector) -> Int {
  flagged.count(one => one.posting.vector == vector and one.wait_ns is not none)
}

pub spec fn lost_among(flagged: [Flagged], vector: Vector) -> Int {
  flagged.count(one => one.posting.vector == vector and one.wait_ns is none)
}

// Counts the postings among the first `end` whose waits earn that verdict. If `vector` is none, it
// counts those of all vectors.
spec fn count_judged(
  verdict: Verdict,
  end: Int,
  postings: [Posting],
  waits: [Int?],
  bounds: Bounds,
  vector: Vector?,
) -> Int {
  range_list(0, end).count(index => {
    postings.get(index) is some(posting)
      and (vector is none or vector == posting.vector)
      and waits.get(index) is some(wait_ns)
      and verdict_on(wait_ns, bounds.on(posting.vector)) == verdict
  })
}

// This checks `is_on_time`, so it mustn't call that.
spec fn verdict_on(wait_ns: Int?, bound_ns: Span) -> Verdict {
  match wait_ns {
    some(wait) => if wait > bound_ns { :late } else { :pass }
    none => :lost
  }
}

// Returns how long each posting waited, or none for one that no notification carried.
fn waits_in(postings: [Posting], outcome: Replay) -> List<Int?> {
  spec all_sent = outcome.notifications
  proved require every sent in all_sent { sent.first <= sent.end <= postings.size }
  proved require every a in 0..all_sent.size {
    every b in 0..a { all_sent[b].end <= all_sent[a].first }
  }

  claim result.size == postings.size
  claim every sent in all_sent {
    every index in sent.first..sent.end { result[index] == sent.at_ns - postings[index].at_ns }
  }

  claim every index, wait in result {
    (wait is not none) == any sent in all_sent { sent.carries(index) }
  }

  var waits = List<Int?>.filled(postings.size, none)
  for sent in outcome.notifications {
    for index in sent.first..sent.end { waits[index] = sent.at_ns - postings[index].at_ns }
  }

  waits
}

fn flag(postings: [Posting], waits: [Int?], bounds: Bounds) -> List<Flagged> {
  proved require waits.size == postings.size
  claim every one in result {
    one.position < waits.size
      and one.posting == postings[one.position]
      and one.wait_ns == waits[one.position]
      and not is_on_time(one.wait_ns, bounds.on(one.posting.vector))
  }

  claim every position, wait_ns in waits {
    is_on_time(wait_ns, bounds.on(postings[position].vector))
      or any one in result { one.position == position }
  }

  claim every later in 0..result.size {
    every earlier in 0..later { result[earlier].position < result[later].position }
  }

  claim result.count(one => one.wait_ns is none) == waits.count(wait => wait is none)
  claim result.size
    == waits.count(wait => wait is none)
      + count_judged(:late, waits.size, postings, waits, bounds, vector: none)
  claim every vector: Vector {
    late_among(result, vector) == count_judged(:late, waits.size, postings, waits, bounds, vector)
      and lost_among(result, vector)
        == count_judged(:lost, waits.size, postings, waits, bounds, vector)
  }

  var flagged = List<Flagged>()
  for position, wait_ns in waits {
    invariant every vector: Vector {
      late_among(flagged, vector) == count_judged(:late, position, postings, waits, bounds, vector)
        and lost_among(flagged, vector)
          == count_judged(:lost, position, postings, waits, bounds, vector)
    }

    if is_on_time(wait_ns, bounds.on(postings[position].vector)) { continue }
    flagged.push(Flagged { position, posting: postings[position], wait_ns })
  }

  flagged
}

// Returns a line for each vector that was posted, lowest first.
fn by_vector(
  postings: [Posting],
  waits: [Int?],
  policy: Policy,
  bounds: Bounds,
) -> List<VectorReport> {
  require waits.size == postings.size
  claim every index, wait_ns in waits {
    if wait_ns is some(wait) {
      any line in result { line.vector == postings[index].vector and line.covers(wait) }
    }
  }

  claim every line in result {
    line.worst_wait_ns is none or any index in 0..waits.size {
      postings[index].vector == line.vector and waits[index] == line.worst_wait_ns
    }
  }

  claim every posting in postings {
    any line in result { line.vector == posting.vector }
  }

  claim every later in 0..result.size {
    every earlier in 0..later { result[earlier].vector < result[later].vector }
  }

  claim every line in result {
    line.posting_count == postings.count(posting => posting.vector == line.vector) > 0
      and line.late_count == count_judged(:late, waits.size, postings, waits, bounds, line.vector)
      and line.lost_count == count_judged(:lost, waits.size, postings, waits, bounds, line.vector)
  }

  claim every line in result { line.shows(policy, bounds) }
  claim every line in result { line.is_late_by_its_worst() }
  claim result.sum(line => line.posting_count) == postings.size
  claim result.sum(line => line.late_count)
    == count_judged(:late, waits.size, postings, waits, bounds, vector: none)
  claim result.sum(line => line.lost_count) == waits.count(wait => wait is none)

  var lines = Map<Vector, VectorReport>()
  for index, wait_ns in waits {
    invariant every done in 0..index { lines.has(postings[done].vector) }
    invariant every _, line in lines { line.posting_count > 0 }
    invariant every _, line in lines { line.is_late_by_its_worst() }
    invariant every vector: Vector {
      line = lines.get(vector) else empty_line(vector, policy, bounds)
      line.posting_count == postings[..index].count(posting => posting.vector == vector)
        and line.late_count == count_judged(:late, index, postings, waits, bounds, vector)
        and line.lost_count == count_judged(:lost, index, postings, waits, bounds, vector)
    }

    invariant lines.values().sum(line => line.posting_count) == index
    invariant lines.values().sum(line => line.late_count)
      == count_judged(:late, index, postings, waits, bounds, vector: none)
    invariant lines.values().sum(line => line.lost_count)
      == waits[..index].count(wait => wait is none)
    invariant every vector, line in lines { line.vector == vector and line.shows(policy, bounds) }
    invariant every _, line in lines {
      max(line.posting_count, max(line.late_count, line.lost_count)) <= index
    }

    invariant every done in 0..index {
      if waits[done] is some(wait) {
        lines.get(postings[done].vector) is some(line) and line.covers(wait)
      }
    }

    invariant every vector, line in lines {
      line.worst_wait_ns is none or any done in 0..index {
        postings[done].vector == vector and waits[done] == line.worst_wait_ns
      }
    }

    vector = postings[index].vector
    lines.get_or_insert_by(vector, () => empty_line(vector, policy, bounds)).add(wait_ns)
  }

  lines.values().sorted_by(line => line.vector)
}

fn empty_line(vector: Vector, policy: Policy, bounds: Bounds) -> VectorReport {
  Tuning { window_ns, max_pending, .. } = policy.tuning_of(vector)
  VectorReport { vector, window_ns, max_pending, latency_bound_ns: bounds.on(vector) }
}

fn VectorReport.add(edit self, wait_ns: Int?) {
  @posting_count += 1
  wait = wait_ns else {
    @lost_count += 1
    return
  }

  if not is_on_time(wait, @latency_bound_ns) { @late_count += 1 }
  @worst_wait_ns = max(@worst_wait_ns else wait, wait)
}

fn least_headroom(lines: [VectorReport]) -> Int? {
  proved require every line in lines { (line.worst_wait_ns else 0) >= 0 }
  claim is_least_headroom(result, lines)

  lines.filter_map(line => line.latency_bound_ns - (try line.worst_wait_ns)).min()
}

fn is_on_time(wait_ns: Int?, bound_ns: Span) -> Bool { wait_ns is some(wait) and wait <= bound_ns }
