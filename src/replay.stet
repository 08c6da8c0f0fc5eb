// Replays a recording under a policy, to find which notifications would have been sent.
// Callers use `replay`, in replay/claims.stet, which is `send_all` with all that's claimed of it.
import json { Json }
import sql { Row }
import ./recording { Posting, Recording, Time, Vector }

part replay/policy, replay/claims, replay/proofs

// It carries the recording's `postings[first..end]`.
pub data Notification { at_ns: Int, first: Size, end: Size }

// A notification carries all that's pending, so those that are lost are the last postings, from
// `lost_from` on.
pub data Replay { notifications: List<Notification>, lost_from: Size }

// Sends each notification in turn, until all is delivered or nothing more asks for one.
fn send_all(recorded: Recording, policy: Policy) -> Replay {
  spec all = recorded.postings

  claim result.notifications.size <= all.size
  claim result.is_of(all, policy)

  postings = recorded.postings
  var notifications = List<Notification>(), first = 0, suppressed_until = 0
  while first < postings.size {
    // What's pending was posted after the last notification.
    invariant if first < postings.size {
      suppressed_until <= postings[first].at_ns + policy.suppress_ns
    }

    invariant suppressed_until == suppression_end(notifications, notifications.size, policy)
    invariant notifications.size <= first
    invariant carry_in_order(notifications, first, all)
    invariant are_timed_right(notifications, all, policy)
    decreases all.size - first

    // A tick that finds nothing pending does nothing, so only those from the next posting on count.
    tick_ns = policy.next_tick(postings, postings[first].at_ns)
    sent = next_notification(recorded, first, policy, suppressed_until, tick_ns) else break
    prove every index in first..all.size { all[first].at_ns <= all[index].at_ns }
    prove all[0].at_ns <= all[first].at_ns
    notifications.push(sent)
    first = sent.end
    suppressed_until = sent.at_ns + policy.suppress_ns
  }

  Replay { notifications, lost_from: first }
}

// Returns the first tick at or after `from_ns`, or none if there's no watchdog.
fn Policy.next_tick(self, postings: [Posting], from_ns: Time) -> Int? {
  proved require postings.size > 0
  claim (result is none) == (@watchdog_ns == 0)
  claim if result is some(tick_ns) {
    is_tick(tick_ns, postings, self)
      and from_ns <= tick_ns <= max(from_ns, postings[0].at_ns) + @watchdog_ns
      and has_no_tick(from_ns, tick_ns, postings, self)
  }

  if @watchdog_ns == 0 { return none }
  start_ns = postings[0].at_ns
  start_ns + max(from_ns - start_ns, 1).round_up(@watchdog_ns)
}

// Takes in the postings from `first` on, until the next one comes after the notification is due.
// That's at `tick_ns` at the latest. Returns none if there's no tick, and none of them asks.
fn next_notification(
  recorded: Recording,
  first: Size,
  policy: Policy,
  suppressed_until: Int,
  tick_ns: Int?,
) -> Notification? {
  spec all = recorded.postings
  proved require first < all.size
  proved require suppressed_until <= all[first].at_ns + policy.suppress_ns
  proved require if tick_ns is some(tick) {
    is_tick(tick, all, policy) and all[first].at_ns <= tick
  }

  claim if result is none {
    tick_ns is none
      and every index in first..all.size { is_ignored(all[index], policy, suppressed_until) }
  }

  claim if result is some(sent) {
    sent.first == first < sent.end <= all.size
      and sent.at_ns <= (tick_ns else sent.at_ns)
      and (sent.at_ns == tick_ns or suppressed_until <= sent.at_ns)
      and sent.is_sent_when_due(all, policy, suppressed_until)
      and (sent.at_ns == tick_ns or sent.waits_for_window_or_limit(all, policy))
      and every index in first..sent.end { all[index].at_ns <= sent.at_ns }
      and are_after(sent.at_ns, all, sent.end)
  }

  claim if result is some(sent) and policy.is_plain() {
    sent.is_sent_after_one_window(all, policy, suppressed_until)
  }

  postings = recorded.postings
  var pending = Map<Vector, Int>(), due_ns = tick_ns, end = first
  while end < postings.size {
    invariant first <= end <= all.size
    invariant every vector: Vector {
      (pending.get(vector) else 0) == all[first..end].count(other => other.vector == vector)
    }

    // It's due no later than any posting so far has asked for.
    invariant every index in first..end {
      is_ignored(all[index], policy, suppressed_until)
        or due_ns is some(due)
          and due <= max(asked_time(all, first, index, policy), suppressed_until)
    }

    // With the one above, this makes it the tick or the earliest time that was asked for.
    invariant if due_ns is some(due) and due != tick_ns {
      any asker in first..end {
        not is_ignored(all[asker], policy, suppressed_until)
          and due == max(asked_time(all, first, asker, policy), suppressed_until)
      }
    }

    invariant if due_ns is some(due) and first < end { all[end - 1].at_ns <= due }

    // Under a plain policy, the first posting that asks decides it.
    invariant if policy.is_plain() and due_ns is some(due) {
      any raiser in first..end {
        not is_ignored(all[raiser], policy, suppressed_until)
          and due == max(all[raiser].at_ns + policy.window_ns, suppressed_until)
          and every earlier in first..raiser { is_ignored(all[earlier], policy, suppressed_until) }
      }
    }

    posting = postings[end]
    if due_ns is some(due) and posting.at_ns > due { break }

    pending.increment(posting.vector)
    if policy.lets_ask(posting, suppressed_until) {
      delay_ns = policy.tuning_of(posting.vector).delay(pending[posting.vector])

      // The count that's kept in `pending` gives the time that the claims speak of.
      prove posting.at_ns + delay_ns == asked_time(all, first, end, policy)
      wanted_ns = max(posting.at_ns + delay_ns, suppressed_until)
      due_ns = min(due_ns else wanted_ns, wanted_ns)
    }

    end += 1
  }

  Notification { at_ns: try due_ns, first, end }
}

fn Policy.lets_ask(self, posting: Posting, suppressed_until: Int) -> Bool {
  match @while_suppressed {
    :defer => true
    :ignore => posting.at_ns >= suppressed_until
  }
}

// How long a posting is willing to wait, if it makes `pending` of its vector.
fn Tuning.delay(self, pending: Int) -> Span {
  if @max_pending > 0 and pending >= @max_pending { 0 } else { @window_ns }
}
