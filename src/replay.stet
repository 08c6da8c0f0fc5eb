// Replays a recording under a policy, to find which notifications would have been sent.
import json { Json }
import sql { Row }
import ./recording { Posting, Recording }

// A length of time in nanoseconds, up to a day.
pub type Span = Int where 0 <= it <= 86_400_000_000_000

// What a posting does if it comes while notifications are suppressed. It stays pending either way.
// - `defer`: it still raises a notification, which waits for the suppression to end.
// - `ignore`: it raises none, and so depends on a later posting to raise one.
pub type Suppressed = defer | ignore
pub Suppressed is Json
pub Suppressed is Row

// A notification is sent `window_ns` after the posting that raised it, and suppresses others for
// the next `suppress_ns`.
pub data Policy { window_ns: Span, suppress_ns: Span, while_suppressed: Suppressed }
pub Policy is Row

// It carries the recording's `postings[first..end]`.
pub data Notification { at_ns: Int, first: Size, end: Size }

pub spec fn Notification.carries(self, index: Int) -> Bool { @first <= index < @end }

// A notification carries all that's pending, so those that are lost are the last postings, from
// `lost_from` on.
pub data Replay { notifications: List<Notification>, lost_from: Size }

pub fn replay(recorded: Recording, policy: Policy) -> Replay {
  spec all = recorded.postings

  // Each posting is delivered in exactly one notification, or else is lost.
  claim result.lost_from <= all.size
  claim every index in 0..all.size {
    result.notifications.count(sent => sent.carries(index))
      == if index < result.lost_from { 1 } else { 0 }
  }

  // No notification is empty, or carries a posting before it was posted.
  claim every sent in result.notifications {
    sent.first < sent.end <= result.lost_from
      and every index in sent.first..sent.end { all[index].at_ns <= sent.at_ns }
  }

  claim result.notifications.size <= all.size

  // Postings are delivered in the order that they were posted.
  claim every later in 0..result.notifications.size {
    every earlier in 0..later {
      result.notifications[earlier].end <= result.notifications[later].first
    }
  }

  // No notification is sent while the one before it suppresses them.
  claim every later in 1..result.notifications.size {
    result.notifications[later - 1].at_ns + policy.suppress_ns <= result.notifications[later].at_ns
  }

  // A policy that never ignores a posting loses none, and holds none past its own two times.
  claim if policy.while_suppressed is :defer or policy.suppress_ns == 0 {
    result.lost_from == all.size and every sent in result.notifications {
      every index in sent.first..sent.end {
        sent.at_ns - all[index].at_ns <= max(policy.window_ns, policy.suppress_ns)
      }
    }
  }

  postings = recorded.postings
  var notifications = List<Notification>(), first = 0, suppressed_until = 0
  while first < postings.size {
    // What's pending was posted after the last notification.
    invariant if first < postings.size {
      suppressed_until <= postings[first].at_ns + policy.suppress_ns
    }

    pending = postings[first..]
    raiser = pending.first_where(posting => policy.raises(posting, suppressed_until)) else break
    at_ns = max(raiser.at_ns + policy.window_ns, suppressed_until)
    end = first + (pending.find_where(posting => posting.at_ns > at_ns) else pending.size)
    notifications.push(Notification { at_ns, first, end })
    first = end
    suppressed_until = at_ns + policy.suppress_ns
  }

  Replay { notifications, lost_from: first }
}

fn Policy.raises(self, posting: Posting, suppressed_until: Int) -> Bool {
  match @while_suppressed {
    :defer => true
    :ignore => posting.at_ns >= suppressed_until
  }
}
