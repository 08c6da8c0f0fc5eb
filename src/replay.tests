import ./recording { Time }

fn posted_at(times: [Time]) -> Recording {
  Recording(times.map(at_ns => Posting { name: "at {at_ns}", vector: 32, at_ns }))
}

fn policy_of(window_ns: Span, suppress_ns: Span, while_suppressed: Suppressed) -> Policy {
  Policy { window_ns, suppress_ns, while_suppressed }
}

// Returns each notification's time, and how many postings it carries.
fn sent(times: [Time], policy: Policy) -> List<(Int, Int)> {
  replay(posted_at(times), policy).notifications.map(one => (one.at_ns, one.end - one.first))
}

test "an empty recording sends nothing" {
  expect replay(posted_at([]), policy_of(5, 5, :defer))
    == Replay { notifications: [], lost_from: 0 }
}

test "with no window, only postings of one instant share a notification" {
  expect sent([0, 0, 1, 7], policy_of(0, 0, each(Suppressed.all))) == [(0, 2), (1, 1), (7, 1)]
}

test "a window takes in its last instant, and later postings don't extend it" {
  expect sent([0, 9, 10, 11], policy_of(10, 0, :defer)) == [(10, 3), (21, 1)]
}

test "a deferred posting waits for the later of its window and the suppression" {
  expect sent([0, 11], policy_of(10, 50, :defer)) == [(10, 1), (60, 1)]
  expect sent([0, 55], policy_of(10, 50, :defer)) == [(10, 1), (65, 1)]
}

test "an ignored posting goes with the next notification, or is lost if there's none" {
  policy = policy_of(10, 50, :ignore)
  expect sent([0, 11, 500], policy) == [(10, 1), (510, 2)]
  expect replay(posted_at([0, 11, 59]), policy).lost_from == 1
  expect sent([0, 11, 60], policy) == [(10, 1), (70, 2)]
}

test "the latest time and the longest policy don't overflow" {
  (last, day) = (4_000_000_000_000_000_000, 86_400_000_000_000)
  expect sent([last - day - 1, last], policy_of(day, day, :defer))
    == [(last - 1, 1), (last + day, 1)]
}

// A device and a guest, stepped one nanosecond at a time, as README.md describes them.
fn model(times: [Time], policy: Policy) -> (List<(Int, Int)>, Int) {
  var notifications = List<(Int, Int)>(), pending = 0, masked_for = 0
  var is_raised = false, window_left = 0
  for now in 0..100 {
    for _ in 0..times.count(time => time == now) {
      pending += 1
      if not is_raised and (masked_for == 0 or policy.while_suppressed is :defer) {
        is_raised = true
        window_left = policy.window_ns
      }
    }

    if is_raised and window_left == 0 and masked_for == 0 {
      notifications.push((now, pending))
      pending = 0
      is_raised = false
      masked_for = policy.suppress_ns
    }

    if window_left > 0 { window_left -= 1 }
    if masked_for > 0 { masked_for -= 1 }
  }

  (notifications, pending)
}

fn expect_same_as_model(times: [Time], policy: Policy) {
  lost = times.size - replay(posted_at(times), policy).lost_from
  expect (sent(times, policy), lost) == model(times, policy)
}

type Early = Int where 0 <= it <= 60
type Short = Int where 0 <= it <= 12

test "a replay agrees with the model" (times: List<Early>, window: Short, suppress: Short) {
  expect_same_as_model(times.map(time => time), policy_of(window, suppress, :defer))
  expect_same_as_model(times.map(time => time), policy_of(window, suppress, :ignore))
}

test "every small replay agrees with the model" {
  for instants in 0..256 {
    var times = List<Time>()
    for time in 0..8 {
      if ((instants >> time) & 1) == 1 { times.push(time) }
    }

    for window in 0..4 {
      for suppress in 0..5 {
        for mode in Suppressed.all {
          expect_same_as_model(times, policy_of(window, suppress, mode))
        }
      }
    }
  }
}
