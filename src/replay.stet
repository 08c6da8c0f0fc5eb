// Replays a recording under a policy, to find which notifications would have been sent.
import json { Json }
import sql { Row }
import ./recording { Posting, Recording }

// A length of time in nanoseconds, up to a day.
pub type Span = Int where 0 <= it <= 86_400_000_000_000

// What a posting does if it comes while notifications are suppressed. It stays pending either way.
// - `defer`: it still raises a notification, which waits for the suppression to end.
// - `ignore`: it raises none, and so depends on a later posting to raise one.
pub type Suppressed = defer | ignore
pub Suppressed is Json
pub Suppressed is Row

// A notification is sent `window_ns` after the posting that raised it, and suppresses others for
// the next `suppress_ns`.
pub data Policy { window_ns: Span, suppress_ns: Span, while_suppressed: Suppressed }
pub Policy is Row

// It carries the recording's `postings[first..end]`.
pub data Notification { at_ns: Int, first: Size, end: Size }

pub spec fn Notification.carries(self, index: Int) -> Bool { @first <= index < @end }

pub spec fn Notification.suppresses(self, posting: Posting, policy: Policy) -> Bool {
  @at_ns < posting.at_ns < @at_ns + policy.suppress_ns
}

// A notification carries all that's pending, so those that are lost are the last postings, from
// `lost_from` on.
pub data Replay { notifications: List<Notification>, lost_from: Size }

// When the suppression ends that follows the first `count` notifications.
pub spec fn suppression_end(sent: [Notification], count: Int, policy: Policy) -> Int {
  if 0 < count <= sent.size { sent[count - 1].at_ns + policy.suppress_ns } else { 0 }
}

// Whether the policy lets a posting raise no notification, given when the suppression ends.
pub spec fn is_ignored(posting: Posting, policy: Policy, until_ns: Int) -> Bool {
  policy.while_suppressed is :ignore and posting.at_ns < until_ns
}

// The first of its postings that isn't ignored raised it, and it was sent as soon as both that
// posting's window and the suppression were over.
pub spec fn Notification.is_sent_when_due(
  self,
  all: [Posting],
  policy: Policy,
  until_ns: Int,
) -> Bool {
  @end <= all.size and any raiser in @first..@end {
    not is_ignored(all[raiser], policy, until_ns)
      and @at_ns == max(all[raiser].at_ns + policy.window_ns, until_ns)
      and every earlier in @first..raiser { is_ignored(all[earlier], policy, until_ns) }
  }
}

pub fn replay(recorded: Recording, policy: Policy) -> Replay {
  spec all = recorded.postings

  // Each posting is delivered in exactly one notification, or else is lost.
  claim result.lost_from <= all.size
  claim every index in 0..all.size {
    result.notifications.count(sent => sent.carries(index))
      == if index < result.lost_from { 1 } else { 0 }
  }

  // No notification is empty, or carries a posting before it was posted.
  claim every sent in result.notifications {
    sent.first < sent.end <= result.lost_from
      and every index in sent.first..sent.end { all[index].at_ns <= sent.at_ns }
  }

  claim result.notifications.size <= all.size

  // Postings are delivered in the order that they were posted.
  claim every later in 0..result.notifications.size {
    every earlier in 0..later {
      result.notifications[earlier].end <= result.notifications[later].first
    }
  }

  // No notification is sent while the one before it suppresses them.
  claim every later in 1..result.notifications.size {
    result.notifications[later - 1].at_ns + policy.suppress_ns <= result.notifications[later].at_ns
  }

  // Each notification is sent just when it's due, and leaves nothing that's pending behind.
  claim every number, sent in result.notifications {
    sent.is_sent_when_due(all, policy, suppression_end(result.notifications, number, policy))
  }

  claim every sent in result.notifications {
    every index in sent.end..all.size { sent.at_ns < all[index].at_ns }
  }

  // A posting is only lost if it was ignored, in the suppression after the last notification.
  claim every index in result.lost_from..all.size {
    policy.while_suppressed is :ignore
      and result.notifications.last() is some(last)
      and last.at_ns < all[index].at_ns < last.at_ns + policy.suppress_ns
  }

  // No policy looks better than it is: a notification holds its oldest posting for a whole window.
  claim every sent in result.notifications {
    all[sent.first].at_ns + policy.window_ns <= sent.at_ns
  }

  // Nor worse: a posting that comes while nothing is suppressed is delivered within a window.
  claim every index, posting in all {
    if result.notifications.all(sent => not sent.suppresses(posting, policy)) {
      any sent in result.notifications {
        sent.carries(index) and sent.at_ns <= posting.at_ns + policy.window_ns
      }
    }
  }

  // A policy that never ignores a posting loses none, and holds none past its own two times.
  claim if policy.while_suppressed is :defer or policy.suppress_ns == 0 {
    result.lost_from == all.size and every sent in result.notifications {
      every index in sent.first..sent.end {
        sent.at_ns - all[index].at_ns <= max(policy.window_ns, policy.suppress_ns)
      }
    }
  }

  postings = recorded.postings
  var notifications = List<Notification>(), first = 0, suppressed_until = 0
  while first < postings.size {
    // What's pending was posted after the last notification.
    invariant if first < postings.size {
      suppressed_until <= postings[first].at_ns + policy.suppress_ns
    }

    invariant suppressed_until == suppression_end(notifications, notifications.size, policy)
    invariant every number, sent in notifications {
      sent.is_sent_when_due(all, policy, suppression_end(notifications, number, policy))
    }

    pending = postings[first..]
    raiser = pending.first_where(posting => policy.raises(posting, suppressed_until)) else break
    at_ns = max(raiser.at_ns + policy.window_ns, suppressed_until)
    end = first + (pending.find_where(posting => posting.at_ns > at_ns) else pending.size)
    notifications.push(Notification { at_ns, first, end })
    first = end
    suppressed_until = at_ns + policy.suppress_ns
  }

  Replay { notifications, lost_from: first }
}

fn Policy.raises(self, posting: Posting, suppressed_until: Int) -> Bool {
  match @while_suppressed {
    :defer => true
    :ignore => posting.at_ns >= suppressed_until
  }
}
