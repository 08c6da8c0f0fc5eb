// Replays a recording under a policy, to find which notifications would have been sent.
import json { Json }
import sql { Row }
import ./recording { Posting, Recording, Time, Vector }

// A length of time in nanoseconds, up to a day.
pub type Span = Int where 0 <= it <= 86_400_000_000_000

// How many of a vector's postings may be pending before one asks for a notification at once. 0 is
// no limit.
pub type PendingLimit = Int where 0 <= it <= 200_000

// What a posting does if it comes while notifications are suppressed. It stays pending either way.
// - `defer`: it still asks for a notification, which waits for the suppression to end.
// - `ignore`: it asks for none, and so depends on a later posting to ask.
pub type Suppressed = defer | ignore
pub Suppressed is Json
pub Suppressed is Row

// When a vector's postings ask for a notification.
pub data Tuning { vector: Vector, window_ns: Span, max_pending: PendingLimit }
pub Tuning is Json { is_saved = true }

// `window_ns` and `max_pending` are for each vector that isn't in `vectors`. Every notification
// suppresses others for the next `suppress_ns`, but not the watchdog, which ticks every
// `watchdog_ns` from the earliest posting. 0 is no watchdog.
pub data Policy {
  window_ns: Span,
  suppress_ns: Span,
  while_suppressed: Suppressed,
  max_pending: PendingLimit = 0,
  vectors: json.AsText<List<Tuning>> = json.AsText(List<Tuning>()),
  watchdog_ns: Span = 0,
}

pub Policy is Row

pub fn Policy.tuning_of(self, vector: Vector) -> Tuning {
  claim result.vector == vector
  claim if @vectors.value.any(entry => entry.vector == vector) {
    @vectors.value.has(result)
  } else {
    result.window_ns == @window_ns and result.max_pending == @max_pending
  }

  @vectors.value.first_where(entry => entry.vector == vector)
    else Tuning { vector, window_ns: @window_ns, max_pending: @max_pending }
}

// Whether it has just one window, for all vectors, and no limit or watchdog.
pub spec fn Policy.is_plain(self) -> Bool {
  @max_pending == 0 and @vectors.value.is_empty() and @watchdog_ns == 0
}

// Whether the watchdog ticks at that time, if it's still running.
pub spec fn is_tick(at_ns: Int, all: [Posting], policy: Policy) -> Bool {
  policy.watchdog_ns > 0
    and all.size > 0
    and at_ns > all[0].at_ns
    and (at_ns - all[0].at_ns) % policy.watchdog_ns == 0
}

pub spec fn has_no_tick(from_ns: Int, before_ns: Int, all: [Posting], policy: Policy) -> Bool {
  every at_ns in from_ns..before_ns { not is_tick(at_ns, all, policy) }
}

// It carries the recording's `postings[first..end]`.
pub data Notification { at_ns: Int, first: Size, end: Size }

pub spec fn Notification.carries(self, index: Int) -> Bool { @first <= index < @end }

pub spec fn Notification.suppresses(self, posting: Posting, policy: Policy) -> Bool {
  @at_ns < posting.at_ns < @at_ns + policy.suppress_ns
}

// A notification carries all that's pending, so those that are lost are the last postings, from
// `lost_from` on.
pub data Replay { notifications: List<Notification>, lost_from: Size }

// When the suppression ends that follows the first `count` notifications.
pub spec fn suppression_end(sent: [Notification], count: Int, policy: Policy) -> Int {
  if 0 < count <= sent.size { sent[count - 1].at_ns + policy.suppress_ns } else { 0 }
}

// The earliest time that's after the first `count` notifications.
pub spec fn instant_after(sent: [Notification], count: Int) -> Int {
  if 0 < count <= sent.size { sent[count - 1].at_ns + 1 } else { 0 }
}

// Whether the policy lets a posting ask for no notification, given when the suppression ends.
pub spec fn is_ignored(posting: Posting, policy: Policy, until_ns: Int) -> Bool {
  policy.while_suppressed is :ignore and posting.at_ns < until_ns
}

// The time that `all[index]` asks for, if the postings from `first` on are pending.
pub spec fn asked_time(all: [Posting], first: Int, index: Int, policy: Policy) -> Int {
  require 0 <= first <= index < all.size

  posting = all[index]
  own = policy.tuning_of(posting.vector)
  pending = all[first..index + 1].count(other => other.vector == posting.vector)
  if 0 < own.max_pending <= pending { posting.at_ns } else { posting.at_ns + own.window_ns }
}

// It was sent at the earliest time that one of its postings asked for, or when the suppression
// ended if that's later. Only a tick sends it sooner.
pub spec fn Notification.is_sent_when_due(
  self,
  all: [Posting],
  policy: Policy,
  until_ns: Int,
) -> Bool {
  @end <= all.size
    and (is_tick(@at_ns, all, policy) or any asker in @first..@end {
      not is_ignored(all[asker], policy, until_ns)
        and @at_ns == max(asked_time(all, @first, asker, policy), until_ns)
    })
    and every index in @first..@end {
      is_ignored(all[index], policy, until_ns)
        or @at_ns <= max(asked_time(all, @first, index, policy), until_ns)
    }
}

// The first of its postings that isn't ignored raised it, and it was sent as soon as both that
// posting's window and the suppression were over.
pub spec fn Notification.is_sent_after_one_window(
  self,
  all: [Posting],
  policy: Policy,
  until_ns: Int,
) -> Bool {
  @end <= all.size and any raiser in @first..@end {
    not is_ignored(all[raiser], policy, until_ns)
      and @at_ns == max(all[raiser].at_ns + policy.window_ns, until_ns)
      and every earlier in @first..raiser { is_ignored(all[earlier], policy, until_ns) }
  }
}

pub spec fn Notification.waits_for_window_or_limit(self, all: [Posting], policy: Policy) -> Bool {
  @end <= all.size and any index in @first..@end {
    own = policy.tuning_of(all[index].vector)
    all[index].at_ns + own.window_ns <= @at_ns
      or 0 < own.max_pending <= all[@first..@end].count(one => one.vector == all[index].vector)
  }
}

pub fn replay(recorded: Recording, policy: Policy) -> Replay {
  spec all = recorded.postings

  // Each posting is delivered in exactly one notification, or else is lost.
  claim result.lost_from <= all.size
  claim every index in 0..all.size {
    result.notifications.count(sent => sent.carries(index))
      == if index < result.lost_from { 1 } else { 0 }
  }

  // No notification carries a posting before it was posted.
  claim every sent in result.notifications {
    sent.first <= sent.end <= result.lost_from
      and every index in sent.first..sent.end { all[index].at_ns <= sent.at_ns }
  }

  // No notification is empty, so they never outnumber the postings.
  claim every sent in result.notifications { sent.first < sent.end }
  claim result.notifications.size <= all.size

  // Postings are delivered in the order that they were posted.
  claim every later in 0..result.notifications.size {
    every earlier in 0..later {
      result.notifications[earlier].end <= result.notifications[later].first
    }
  }

  // No notification but a tick's is sent while the one before it suppresses them.
  claim every later in 1..result.notifications.size {
    at_ns = result.notifications[later].at_ns
    result.notifications[later - 1].at_ns + policy.suppress_ns <= at_ns
      or is_tick(at_ns, all, policy)
  }

  // No two are sent at one instant.
  claim every later in 1..result.notifications.size {
    result.notifications[later - 1].at_ns < result.notifications[later].at_ns
  }

  // Each notification is sent just when it's due, and leaves nothing that's pending behind.
  claim every number, sent in result.notifications {
    sent.is_sent_when_due(all, policy, suppression_end(result.notifications, number, policy))
  }

  claim every sent in result.notifications {
    every index in sent.end..all.size { sent.at_ns < all[index].at_ns }
  }

  // No posting stays pending through a tick.
  claim every sent in result.notifications {
    has_no_tick(all[sent.first].at_ns, sent.at_ns, all, policy)
  }

  // With a watchdog, no posting is lost, and none waits longer than its period.
  claim if policy.watchdog_ns > 0 {
    result.lost_from == all.size and every sent in result.notifications {
      every index in sent.first..sent.end { sent.at_ns - all[index].at_ns <= policy.watchdog_ns }
    }
  }

  // A plain policy's are sent when they were before vectors could be tuned.
  claim if policy.is_plain() {
    every number, sent in result.notifications {
      until_ns = suppression_end(result.notifications, number, policy)
      sent.is_sent_after_one_window(all, policy, until_ns)
    }
  }

  // A posting is only lost if it was ignored, in the suppression after the last notification.
  claim every index in result.lost_from..all.size {
    policy.while_suppressed is :ignore
      and result.notifications.last() is some(last)
      and last.at_ns < all[index].at_ns < last.at_ns + policy.suppress_ns
  }

  // No policy looks better than it is: a notification holds some posting for its whole window,
  // unless it's a tick's, or carries as many of a vector as that's limited to. A plain one holds
  // its oldest.
  claim every sent in result.notifications {
    is_tick(sent.at_ns, all, policy) or sent.waits_for_window_or_limit(all, policy)
  }

  claim if policy.is_plain() {
    every sent in result.notifications { all[sent.first].at_ns + policy.window_ns <= sent.at_ns }
  }

  // Nor worse: a posting that comes while nothing is suppressed is delivered within its window.
  claim every index, posting in all {
    if result.notifications.all(sent => not sent.suppresses(posting, policy)) {
      any sent in result.notifications {
        sent.carries(index)
          and sent.at_ns <= posting.at_ns + policy.tuning_of(posting.vector).window_ns
      }
    }
  }

  // A policy that never ignores a posting loses none, and holds none past the larger of its own
  // vector's window and the suppression.
  claim if policy.while_suppressed is :defer or policy.suppress_ns == 0 {
    result.lost_from == all.size and every sent in result.notifications {
      every index in sent.first..sent.end {
        sent.at_ns - all[index].at_ns
          <= max(policy.tuning_of(all[index].vector).window_ns, policy.suppress_ns)
      }
    }
  }

  done = send_all(recorded, policy)

  // A posting comes after the notification before its own, so only that one's suppression can hold
  // it past its window.
  spec all_sent = done.notifications
  prove every number, sent in all_sent {
    every index in sent.first..sent.end {
      until_ns = suppression_end(all_sent, number, policy)
      instant_after(all_sent, number) <= all[index].at_ns
        and (is_ignored(all[index], policy, until_ns)
          or sent.at_ns
            <= max(all[index].at_ns + policy.tuning_of(all[index].vector).window_ns, until_ns))
    }
  }

  prove every number, sent in all_sent {
    every index in sent.first..sent.end {
      (number > 0 and all_sent[number - 1].suppresses(all[index], policy))
        or sent.at_ns <= all[index].at_ns + policy.tuning_of(all[index].vector).window_ns
    }
  }

  done
}

// Whether the postings from `from` on all come after that time.
pub spec fn are_after(at_ns: Int, all: [Posting], from: Int) -> Bool {
  every index in from..all.size { at_ns < all[index].at_ns }
}

// When a posting is delivered never depends on postings that come after that delivery. Two
// recordings begin with the same `shared` postings, so until another comes in either, they get the
// same notifications.
pub proof fn later_postings_change_nothing(
  one: Recording,
  other: Recording,
  shared: Size,
  policy: Policy,
) {
  require shared <= one.postings.size and shared <= other.postings.size
  require one.postings[..shared] == other.postings[..shared]

  claim every number, sent in replay(one, policy).notifications {
    if are_after(sent.at_ns, one.postings, shared)
        and are_after(sent.at_ns, other.postings, shared) {
      replay(other, policy).notifications.get(number) == sent
    }
  }

  if replay(one, policy) returns ours and replay(other, policy) returns theirs {
    prove every number, sent in ours.notifications {
      if are_after(sent.at_ns, one.postings, shared)
          and are_after(sent.at_ns, other.postings, shared) {
        theirs.notifications.get(number) == sent
      }
    } by {
      replays_agree(ours, theirs, one, other, shared, policy, number)
    }
  }
}

// If the notifications before it agree, the next starts from the same state in both.
proof fn replays_agree(
  ours: Replay,
  theirs: Replay,
  one: Recording,
  other: Recording,
  shared: Size,
  policy: Policy,
  number: Size,
) {
  require shared <= one.postings.size and shared <= other.postings.size
  require one.postings[..shared] == other.postings[..shared]
  require ours.is_of(one.postings, policy) and theirs.is_of(other.postings, policy)
  require number < ours.notifications.size

  claim if are_after(ours.notifications[number].at_ns, one.postings, shared)
      and are_after(ours.notifications[number].at_ns, other.postings, shared) {
    theirs.notifications.get(number) == ours.notifications[number]
  }

  decreases number

  sent = ours.notifications[number]
  if are_after(sent.at_ns, one.postings, shared) and are_after(sent.at_ns, other.postings, shared) {
    if number > 0 {
      prove ours.notifications[number - 1].at_ns < sent.at_ns
      replays_agree(ours, theirs, one, other, shared, policy, number - 1)
    }

    until_ns = suppression_end(ours.notifications, number, policy)

    // It begins with the same posting in both, and carries only shared ones.
    prove sent.first == first_after(theirs.notifications, number)
    prove sent.end <= shared
    due_in_both(sent, one, other, shared, policy, until_ns)
    only_one_is_due(sent, theirs.notifications[number], other, policy, until_ns)
  }
}

// Whether it's sent when it's due, and carries just what's been posted by then.
spec fn Notification.is_due_in(self, all: [Posting], policy: Policy, until_ns: Int) -> Bool {
  @first < @end <= all.size
    and @is_sent_when_due(all, policy, until_ns)
    and has_no_tick(all[@first].at_ns, @at_ns, all, policy)
    and are_after(@at_ns, all, @end)
    and every index in @first..@end { all[index].at_ns <= @at_ns }
}

// Only the postings that it carries, and the first of all, decide that it's due.
proof fn due_in_both(
  sent: Notification,
  one: Recording,
  other: Recording,
  shared: Size,
  policy: Policy,
  until_ns: Int,
) {
  require sent.end <= shared <= one.postings.size and shared <= other.postings.size
  require one.postings[..shared] == other.postings[..shared]
  require sent.is_due_in(one.postings, policy, until_ns)
  require are_after(sent.at_ns, other.postings, shared)

  claim sent.is_due_in(other.postings, policy, until_ns)

  prove every index in 0..shared { one.postings[index] == other.postings[index] }
}

// The earlier of two would be a tick or an asked time that the later one had let pass.
proof fn only_one_is_due(
  a: Notification,
  b: Notification,
  recorded: Recording,
  policy: Policy,
  until_ns: Int,
) {
  require a.first == b.first
  require a.is_due_in(recorded.postings, policy, until_ns)
  require b.is_due_in(recorded.postings, policy, until_ns)

  claim a == b

  prove a.at_ns == b.at_ns
}

// Whether they carry each of the first `end` postings once, each taking all that's pending.
spec fn carry_in_order(sent: [Notification], end: Int, all: [Posting]) -> Bool {
  0 <= end <= all.size
    and end == first_after(sent, sent.size)
    and every number, one in sent { one.first == first_after(sent, number) }
    and every index in 0..all.size {
      sent.count(one => one.carries(index)) == if index < end { 1 } else { 0 }
    }
    and every later in 0..sent.size {
      every earlier in 0..later { sent[earlier].end <= sent[later].first }
    }
    and every one in sent {
      one.first < one.end <= end
        and every index in one.first..one.end { all[index].at_ns <= one.at_ns }
        and every index in one.end..all.size { one.at_ns < all[index].at_ns }
    }
}

// Whether it's the one that comes next, when the one before was sent just before `from_ns`, and
// suppresses others before `until_ns`.
spec fn Notification.is_next(
  self,
  from_ns: Int,
  until_ns: Int,
  all: [Posting],
  policy: Policy,
) -> Bool {
  @first < all.size
    and from_ns <= @at_ns
    and @is_sent_when_due(all, policy, until_ns)
    and (not policy.is_plain() or @is_sent_after_one_window(all, policy, until_ns))
    and (is_tick(@at_ns, all, policy) or @waits_for_window_or_limit(all, policy))
    and has_no_tick(all[@first].at_ns, @at_ns, all, policy)
    and every index in @first..@end {
      posting = all[index]
      from_ns <= posting.at_ns
        and (policy.watchdog_ns == 0 or @at_ns <= posting.at_ns + policy.watchdog_ns)
        and (is_ignored(posting, policy, until_ns)
          or @at_ns <= max(posting.at_ns + policy.tuning_of(posting.vector).window_ns, until_ns))
    }
}

spec fn are_timed_right(sent: [Notification], all: [Posting], policy: Policy) -> Bool {
  every number, one in sent {
    until_ns = suppression_end(sent, number, policy)
    one.is_next(instant_after(sent, number), until_ns, all, policy)
  }
}

// The first posting that's pending after the first `count` notifications.
spec fn first_after(sent: [Notification], count: Int) -> Int {
  if 0 < count <= sent.size { sent[count - 1].end } else { 0 }
}

spec fn Replay.is_of(self, all: [Posting], policy: Policy) -> Bool {
  until_ns = suppression_end(@notifications, @notifications.size, policy)
  carry_in_order(@notifications, @lost_from, all)
    and are_timed_right(@notifications, all, policy)
    and every index in @lost_from..all.size {
      policy.watchdog_ns == 0 and is_ignored(all[index], policy, until_ns)
    }
}

// Sends each notification in turn, until all is delivered or nothing more asks for one.
fn send_all(recorded: Recording, policy: Policy) -> Replay {
  spec all = recorded.postings

  claim result.notifications.size <= all.size
  claim result.is_of(all, policy)

  postings = recorded.postings
  var notifications = List<Notification>(), first = 0, suppressed_until = 0
  while first < postings.size {
    // What's pending was posted after the last notification.
    invariant if first < postings.size {
      suppressed_until <= postings[first].at_ns + policy.suppress_ns
    }

    invariant suppressed_until == suppression_end(notifications, notifications.size, policy)
    invariant notifications.size <= first
    invariant carry_in_order(notifications, first, all)
    invariant are_timed_right(notifications, all, policy)
    decreases all.size - first

    // A tick that finds nothing pending does nothing, so only those from the next posting on count.
    tick_ns = policy.next_tick(postings, postings[first].at_ns)
    sent = next_notification(recorded, first, policy, suppressed_until, tick_ns) else break
    prove every index in first..all.size { all[first].at_ns <= all[index].at_ns }
    prove all[0].at_ns <= all[first].at_ns
    notifications.push(sent)
    first = sent.end
    suppressed_until = sent.at_ns + policy.suppress_ns
  }

  Replay { notifications, lost_from: first }
}

// Returns the first tick at or after `from_ns`, or none if there's no watchdog.
fn Policy.next_tick(self, postings: [Posting], from_ns: Time) -> Int? {
  proved require postings.size > 0
  claim (result is none) == (@watchdog_ns == 0)
  claim if result is some(tick_ns) {
    is_tick(tick_ns, postings, self)
      and from_ns <= tick_ns <= max(from_ns, postings[0].at_ns) + @watchdog_ns
      and has_no_tick(from_ns, tick_ns, postings, self)
  }

  if @watchdog_ns == 0 { return none }
  start_ns = postings[0].at_ns
  start_ns + max(from_ns - start_ns, 1).round_up(@watchdog_ns)
}

// Takes in the postings from `first` on, until the next one comes after the notification is due.
// That's at `tick_ns` at the latest. Returns none if there's no tick, and none of them asks.
fn next_notification(
  recorded: Recording,
  first: Size,
  policy: Policy,
  suppressed_until: Int,
  tick_ns: Int?,
) -> Notification? {
  spec all = recorded.postings
  proved require first < all.size
  proved require suppressed_until <= all[first].at_ns + policy.suppress_ns
  proved require if tick_ns is some(tick) {
    is_tick(tick, all, policy) and all[first].at_ns <= tick
  }

  claim if result is none {
    tick_ns is none
      and every index in first..all.size { is_ignored(all[index], policy, suppressed_until) }
  }

  claim if result is some(sent) {
    sent.first == first < sent.end <= all.size
      and sent.at_ns <= (tick_ns else sent.at_ns)
      and (sent.at_ns == tick_ns or suppressed_until <= sent.at_ns)
      and sent.is_sent_when_due(all, policy, suppressed_until)
      and (sent.at_ns == tick_ns or sent.waits_for_window_or_limit(all, policy))
      and every index in first..sent.end { all[index].at_ns <= sent.at_ns }
      and every index in sent.end..all.size { sent.at_ns < all[index].at_ns }
  }

  claim if result is some(sent) and policy.is_plain() {
    sent.is_sent_after_one_window(all, policy, suppressed_until)
  }

  postings = recorded.postings
  var pending = Map<Vector, Int>(), due_ns = tick_ns, end = first
  while end < postings.size {
    invariant first <= end <= all.size
    invariant every vector: Vector {
      (pending.get(vector) else 0) == all[first..end].count(other => other.vector == vector)
    }

    // It's due no later than any posting so far has asked for.
    invariant every index in first..end {
      is_ignored(all[index], policy, suppressed_until)
        or due_ns is some(due)
          and due <= max(asked_time(all, first, index, policy), suppressed_until)
    }

    // With the one above, this makes it the tick or the earliest time that was asked for.
    invariant if due_ns is some(due) and due != tick_ns {
      any asker in first..end {
        not is_ignored(all[asker], policy, suppressed_until)
          and due == max(asked_time(all, first, asker, policy), suppressed_until)
      }
    }

    invariant if due_ns is some(due) and first < end { all[end - 1].at_ns <= due }

    // Under a plain policy, the first posting that asks decides it.
    invariant if policy.is_plain() and due_ns is some(due) {
      any raiser in first..end {
        not is_ignored(all[raiser], policy, suppressed_until)
          and due == max(all[raiser].at_ns + policy.window_ns, suppressed_until)
          and every earlier in first..raiser { is_ignored(all[earlier], policy, suppressed_until) }
      }
    }

    posting = postings[end]
    if due_ns is some(due) and posting.at_ns > due { break }

    pending.increment(posting.vector)
    if policy.lets_ask(posting, suppressed_until) {
      delay_ns = policy.tuning_of(posting.vector).delay(pending[posting.vector])

      // The count that's kept in `pending` gives the time that the claims speak of.
      prove posting.at_ns + delay_ns == asked_time(all, first, end, policy)
      wanted_ns = max(posting.at_ns + delay_ns, suppressed_until)
      due_ns = min(due_ns else wanted_ns, wanted_ns)
    }

    end += 1
  }

  Notification { at_ns: try due_ns, first, end }
}

fn Policy.lets_ask(self, posting: Posting, suppressed_until: Int) -> Bool {
  match @while_suppressed {
    :defer => true
    :ignore => posting.at_ns >= suppressed_until
  }
}

// How long a posting is willing to wait, if it makes `pending` of its vector.
fn Tuning.delay(self, pending: Int) -> Span {
  if @max_pending > 0 and pending >= @max_pending { 0 } else { @window_ns }
}
