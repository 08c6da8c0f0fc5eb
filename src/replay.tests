import ./recording { Time }
import ./samples { Early, Few, FewVectors, Period, Short }

fn posted_at(times: [Time]) -> Recording {
  Recording(times.map(at_ns => Posting { name: "at {at_ns}", vector: 32, at_ns }))
}

fn policy_of(window_ns: Span, suppress_ns: Span, while_suppressed: Suppressed) -> Policy {
  Policy { window_ns, suppress_ns, while_suppressed }
}

fn posted_on(posted: [(Vector, Time)]) -> Recording {
  Recording(posted.map(((vector, at_ns)) => Posting { name: "at {at_ns}", vector, at_ns }))
}

// Each entry is a vector, its window and its `max_pending`.
fn Policy.tuned(
  self,
  max_pending: PendingLimit,
  entries: [(Vector, Span, PendingLimit)] = [],
) -> Policy {
  vectors =
    entries.map(entry => Tuning { vector: entry.0, window_ns: entry.1, max_pending: entry.2 })
  Policy { ..self, max_pending, vectors: json.AsText(vectors) }
}

fn Policy.watched(self, watchdog_ns: Span) -> Policy { Policy { ..self, watchdog_ns } }

// Returns each notification's time, and how many postings it carries.
fn sent_for(recorded: Recording, policy: Policy) -> List<(Int, Int)> {
  replay(recorded, policy).notifications.map(one => (one.at_ns, one.end - one.first))
}

fn sent(times: [Time], policy: Policy) -> List<(Int, Int)> { sent_for(posted_at(times), policy) }

test "an empty recording sends nothing" {
  expect replay(posted_at([]), policy_of(5, 5, :defer))
    == Replay { notifications: [], lost_from: 0 }
}

test "with no window, only postings of one instant share a notification" {
  expect sent([0, 0, 1, 7], policy_of(0, 0, each(Suppressed.all))) == [(0, 2), (1, 1), (7, 1)]
}

test "a window takes in its last instant, and later postings don't extend it" {
  expect sent([0, 9, 10, 11], policy_of(10, 0, :defer)) == [(10, 3), (21, 1)]
}

test "a deferred posting waits for the later of its window and the suppression" {
  expect sent([0, 11], policy_of(10, 50, :defer)) == [(10, 1), (60, 1)]
  expect sent([0, 55], policy_of(10, 50, :defer)) == [(10, 1), (65, 1)]
}

test "an ignored posting goes with the next notification, or is lost if there's none" {
  policy = policy_of(10, 50, :ignore)
  expect sent([0, 11, 500], policy) == [(10, 1), (510, 2)]
  expect replay(posted_at([0, 11, 59]), policy).lost_from == 1
  expect sent([0, 11, 60], policy) == [(10, 1), (70, 2)]
}

test "the latest time and the longest policy don't overflow" {
  (last, day) = (4_000_000_000_000_000_000, 86_400_000_000_000)
  expect sent([last - day - 1, last], policy_of(day, day, :defer))
    == [(last - 1, 1), (last + day, 1)]
}

test "a later posting with a shorter window brings a notification forward, and none puts it back" {
  mixed = posted_on([(34, 0), (33, 30_000), (34, 50_000), (34, 60_000)])
  split = policy_of(100_000, 0, :defer).tuned(0, [(33, 10_000, 0)])
  expect sent_for(mixed, split) == [(40_000, 2), (150_000, 2)]
  expect sent_for(posted_on([(33, 0), (34, 5_000)]), split) == [(10_000, 2)]
}

test "a vector that reaches its limit asks at once, and the rest of that instant go too" {
  burst = posted_on([(33, 0), (33, 1_000), (33, 2_000), (33, 2_000), (33, 5_000), (34, 500)])
  policy = policy_of(50_000, 0, :defer)
  expect sent_for(burst, policy.tuned(3)) == [(2_000, 5), (55_000, 1)]
  expect sent_for(burst, policy.tuned(3, [(33, 50_000, 0)])) == [(50_000, 6)]
}

test "a notification empties every vector's count" {
  posted = posted_on([(34, 0), (33, 1), (33, 2), (34, 3)])
  expect sent_for(posted, policy_of(50, 0, :defer).tuned(2)) == [(2, 3), (53, 1)]
}

test "a limit waits for a suppression, and an ignored posting counts toward its own vector's" {
  storm: List<(Vector, Time)> = [(33, 0), (33, 1_000), (33, 2_000), (33, 3_000)]
  deferring = policy_of(50_000, 10_000, :defer).tuned(2)
  expect sent_for(posted_on(storm + [(33, 20_000)]), deferring)
    == [(1_000, 2), (11_000, 2), (70_000, 1)]

  ignoring = policy_of(50_000, 10_000, :ignore).tuned(2)
  expect sent_for(posted_on(storm + [(33, 20_000)]), ignoring) == [(1_000, 2), (20_000, 3)]
  expect sent_for(posted_on(storm + [(34, 20_000)]), ignoring) == [(1_000, 2), (70_000, 3)]
  expect sent_for(posted_on(storm), ignoring) == [(1_000, 2)]
  expect replay(posted_on(storm), ignoring).lost_from == 2
}

test "a tick delivers what was ignored, takes in its own instant, and starts a suppression" {
  (boot, masked) = (posted_at([0, 20_000, 100_000, 120_000]), policy_of(10_000, 50_000, :ignore))
  expect sent_for(boot, masked.watched(60_000)) == [(10_000, 1), (60_000, 1), (120_000, 2)]

  // The last is both a tick and the end of a window.
  expect sent_for(boot, masked.watched(65_000)) == [(10_000, 1), (65_000, 1), (130_000, 2)]
}

test "ticks count from the earliest posting, and are sent during a suppression" {
  policy = policy_of(10_000, 50_000, each(Suppressed.all)).watched(30_000)
  expect sent([55_000, 1_000, 15_000], policy) == [(11_000, 1), (31_000, 1), (61_000, 1)]
}

test "a tick empties the count, and takes the place of what its postings asked for" {
  policy = policy_of(100_000, 0, :defer).tuned(3).watched(10_000)
  expect sent([0, 8_000, 12_000, 19_000], policy) == [(10_000, 2), (20_000, 2)]
}

test "after a limit has sent a notification, ticks deliver what's ignored or has a long window" {
  posted = posted_on([(34, 0), (34, 5_000), (34, 130_000), (33, 20_000), (33, 50_000)])
  policy = policy_of(10_000, 30_000, :ignore).tuned(0, [(34, 100_000, 2)]).watched(40_000)
  expect sent_for(posted, policy) == [(5_000, 2), (40_000, 1), (80_000, 1), (160_000, 1)]
}

test "a watchdog doesn't tick as it starts, or on an empty recording" {
  expect sent([7, 7], policy_of(50, 0, :defer).watched(1)) == [(8, 2)]
  expect sent([], policy_of(50, 0, :defer).watched(1)).is_empty()
}

test "the shortest and the longest watchdog span the whole range of times" {
  (last, day) = (4_000_000_000_000_000_000, 86_400_000_000_000)
  policy = policy_of(day, day, each(Suppressed.all))
  expect sent([0, last], policy.watched(1)) == [(1, 1), (last, 1)]
  expect sent([0, last], policy.watched(day)) == [(day, 1), (46_297 * day, 1)]
  expect sent([last], policy.watched(day)) == [(last + day, 1)]
}

test "a quiet spell changes nothing, however many postings come before or after it" {
  policy = policy_of(10, 50, each(Suppressed.all)).watched(100)
  expect sent([0, 0, 205], policy) == [(10, 2), (215, 1)]
  expect sent([0, 0, 0, 205], policy) == [(10, 3), (215, 1)]
  expect sent([0, 160, 160], policy) == [(10, 1), (170, 2)]

  // The other ticks keep their times.
  expect sent([0, 1_095, 1_120], policy)[..2] == [(10, 1), (1_100, 1)]
}

test "an idle tick sends nothing, starts no suppression and moves no later tick" {
  watched = policy_of(10_000, 50_000, each(Suppressed.all)).watched(60_000)
  expect sent([0, 1, 2, 3, 61_000], watched) == [(10_000, 4), (71_000, 1)]
  expect sent([0, 1, 2, 3, 61_000, 1_000_000_000], watched)
    == [(10_000, 4), (71_000, 1), (1_000_010_000, 1)]
  expect sent([0, 70_000], watched) == [(10_000, 1), (80_000, 1)]
  expect sent([0, 0, 70_000], watched) == [(10_000, 2), (80_000, 1)]

  last_ns = if watched.while_suppressed is :defer { 170_000 } else { 180_000 }
  expect sent([0, 1, 2, 3, 115_000, 130_000], watched) == [(10_000, 4), (120_000, 1), (last_ns, 1)]

  // A posting at a tick's very instant is pending.
  expect sent([0, 120_000], watched) == [(10_000, 1), (120_000, 1)]
}

// A device and a guest, stepped one nanosecond at a time, as README.md describes them. Each posting
// that asks for a notification has a timer of its own, and so has the watchdog.
fn model(recorded: Recording, policy: Policy) -> (List<(Int, Int)>, Int) {
  var notifications = List<(Int, Int)>(), pending = List<Vector>(), timers = List<Int>()
  var masked_for = 0, tick_in: Int? = none
  for now in 0..100 {
    for posting in recorded.postings {
      if posting.at_ns != now { continue }
      pending.push(posting.vector)
      if tick_in is none and policy.watchdog_ns != 0 { tick_in = policy.watchdog_ns }
      if masked_for > 0 and policy.while_suppressed is :ignore { continue }

      var window: Int = policy.window_ns, limit: Int = policy.max_pending
      for entry in reverse policy.vectors.value {
        if entry.vector == posting.vector { (window, limit) = (entry.window_ns, entry.max_pending) }
      }

      is_full = limit != 0 and pending.count(vector => vector == posting.vector) >= limit
      timers.push(if is_full { 0 } else { window })
    }

    is_ticking = tick_in == 0
    if is_ticking { tick_in = policy.watchdog_ns }

    if (timers.has(0) and masked_for == 0) or (is_ticking and not pending.is_empty()) {
      notifications.push((now, pending.size))
      pending.clear()
      timers.clear()
      masked_for = policy.suppress_ns
    }

    for edit left in timers {
      if left > 0 { left -= 1 }
    }

    if masked_for > 0 { masked_for -= 1 }
    tick_in = tick_in.map(left => left - 1)
  }

  (notifications, pending.size)
}

fn expect_same_as_model(recorded: Recording, policy: Policy) {
  lost = recorded.postings.size - replay(recorded, policy).lost_from
  expect (sent_for(recorded, policy), lost) == model(recorded, policy)
}

test "a replay agrees with the model" (times: List<Early>, window: Short, suppress: Short) {
  expect_same_as_model(posted_at(times.map(time => time)), policy_of(window, suppress, :defer))
  expect_same_as_model(posted_at(times.map(time => time)), policy_of(window, suppress, :ignore))
}

test "every small replay agrees with the model" {
  for instants in 0..256 {
    var times = List<Time>()
    for time in 0..8 {
      if ((instants >> time) & 1) == 1 { times.push(time) }
    }

    for window in 0..4 {
      for suppress in 0..5 {
        for mode in Suppressed.all {
          expect_same_as_model(posted_at(times), policy_of(window, suppress, mode))
        }
      }
    }
  }
}

test "a replay with tuned vectors agrees with the model" (
  posted: List<(FewVectors, Early)>,
  window: Short,
  suppress: Short,
  limit: Few,
  entries: List<(FewVectors, Short, Few)>,
) {
  recorded = posted_on(posted.map(one => (one.0, one.1)))
  for mode in Suppressed.all {
    policy =
      policy_of(window, suppress, mode).tuned(limit, entries.map(one => (one.0, one.1, one.2)))
    expect_same_as_model(recorded, policy)
  }
}

test "every small replay of two vectors agrees with the model" {
  // Each of four instants has a posting on neither vector, on one of them, or on both.
  for instants in 0..256 {
    var posted = List<(Vector, Time)>()
    for slot in 0..8 {
      if ((instants >> slot) & 1) == 1 { posted.push((u16(slot % 2), slot / 2)) }
    }

    for window in 0..4 {
      for limit in 0..4 {
        for suppress in [0, 2] {
          for mode in Suppressed.all {
            policy = policy_of(2, suppress, mode).tuned(2, [(1, window, limit)])
            expect_same_as_model(posted_on(posted), policy)
          }
        }
      }
    }
  }
}

test "a replay with a watchdog agrees with the model" (
  posted: List<(FewVectors, Early)>,
  window: Short,
  suppress: Short,
  limit: Few,
  entries: List<(FewVectors, Short, Few)>,
  watchdog: Period,
) {
  recorded = posted_on(posted.map(one => (one.0, one.1)))
  for mode in Suppressed.all {
    policy =
      policy_of(window, suppress, mode).tuned(limit, entries.map(one => (one.0, one.1, one.2)))
    expect_same_as_model(recorded, policy.watched(watchdog))
  }
}

test "every small replay with a watchdog agrees with the model" {
  for instants in 0..256 {
    times = List.filled_by(8, time => Time(time)).filter(time => ((instants >> time) & 1) == 1)
    for watchdog in 1..5 {
      for window in 0..4 {
        for suppress in 0..5 {
          for mode in Suppressed.all {
            policy = policy_of(window, suppress, mode).watched(watchdog)
            expect_same_as_model(posted_at(times), policy)
          }
        }
      }
    }
  }
}

test "no notification is empty, and none depends on a posting that comes after it" (
  posted: List<(FewVectors, Early)>,
  window: Short,
  suppress: Short,
  limit: Few,
  watchdog: Short,
  mode: Suppressed,
) {
  policy = policy_of(window, suppress, mode).tuned(limit).watched(watchdog)
  whole = replay(posted_on(posted.map(one => (one.0, one.1))), policy).notifications
  expect whole.all(one => one.first < one.end)

  for cut_ns in 0..=60 {
    so_far = posted_on(posted.filter(one => one.1 <= cut_ns).map(one => (one.0, one.1)))
    expect replay(so_far, policy).notifications.filter(one => one.at_ns <= cut_ns)
      == whole.filter(one => one.at_ns <= cut_ns)
  }
}
