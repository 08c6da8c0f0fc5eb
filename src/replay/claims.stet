// What's proved of every replay, and then the terms that it's stated in.
part of replay

pub fn replay(recorded: Recording, policy: Policy) -> Replay {
  spec all = recorded.postings

  // Each posting is delivered in exactly one notification, or else is lost.
  claim result.lost_from <= all.size
  claim every index in 0..all.size {
    result.notifications.count(sent => sent.carries(index))
      == if index < result.lost_from { 1 } else { 0 }
  }

  // No notification carries a posting before it was posted.
  claim every sent in result.notifications {
    sent.first <= sent.end <= result.lost_from
      and every index in sent.first..sent.end { all[index].at_ns <= sent.at_ns }
  }

  // No notification is empty, so they never outnumber the postings.
  claim every sent in result.notifications { sent.first < sent.end }
  claim result.notifications.size <= all.size

  // Postings are delivered in the order that they were posted.
  claim every later in 0..result.notifications.size {
    every earlier in 0..later {
      result.notifications[earlier].end <= result.notifications[later].first
    }
  }

  // No notification but a tick's is sent while the one before it suppresses them.
  claim every later in 1..result.notifications.size {
    at_ns = result.notifications[later].at_ns
    result.notifications[later - 1].at_ns + policy.suppress_ns <= at_ns
      or is_tick(at_ns, all, policy)
  }

  // No two are sent at one instant.
  claim every later in 1..result.notifications.size {
    result.notifications[later - 1].at_ns < result.notifications[later].at_ns
  }

  // Each notification is sent just when it's due, and leaves nothing that's pending behind.
  claim every number, sent in result.notifications {
    sent.is_sent_when_due(all, policy, suppression_end(result.notifications, number, policy))
  }

  claim every sent in result.notifications { are_after(sent.at_ns, all, sent.end) }

  // No posting stays pending through a tick.
  claim every sent in result.notifications {
    has_no_tick(all[sent.first].at_ns, sent.at_ns, all, policy)
  }

  // With a watchdog, no posting is lost, and none waits longer than its period.
  claim if policy.watchdog_ns > 0 {
    result.lost_from == all.size and every sent in result.notifications {
      every index in sent.first..sent.end { sent.at_ns - all[index].at_ns <= policy.watchdog_ns }
    }
  }

  // Under a plain policy, each is sent when the window ends for its first posting that isn't
  // ignored, or when the suppression ends if that's later.
  claim if policy.is_plain() {
    every number, sent in result.notifications {
      suppressed_until = suppression_end(result.notifications, number, policy)
      sent.is_sent_after_one_window(all, policy, suppressed_until)
    }
  }

  // A posting is only lost if it was ignored, in the suppression after the last notification.
  claim every index in result.lost_from..all.size {
    policy.while_suppressed is :ignore
      and result.notifications.last() is some(last)
      and last.at_ns < all[index].at_ns < last.at_ns + policy.suppress_ns
  }

  // No policy looks better than it is: a notification holds some posting for its whole window,
  // unless it's a tick's, or carries as many of a vector as that's limited to. A plain one holds
  // its oldest.
  claim every sent in result.notifications {
    is_tick(sent.at_ns, all, policy) or sent.waits_for_window_or_limit(all, policy)
  }

  claim if policy.is_plain() {
    every sent in result.notifications { all[sent.first].at_ns + policy.window_ns <= sent.at_ns }
  }

  // Nor worse: a posting that comes while nothing is suppressed is delivered within its window.
  claim every index, posting in all {
    if result.notifications.all(sent => not sent.suppresses(posting, policy)) {
      any sent in result.notifications {
        sent.carries(index)
          and sent.at_ns <= posting.at_ns + policy.tuning_of(posting.vector).window_ns
      }
    }
  }

  // A policy that never ignores a posting loses none, and holds none past the larger of its own
  // vector's window and the suppression.
  claim if policy.while_suppressed is :defer or policy.suppress_ns == 0 {
    result.lost_from == all.size and every sent in result.notifications {
      every index in sent.first..sent.end {
        sent.at_ns - all[index].at_ns
          <= max(policy.tuning_of(all[index].vector).window_ns, policy.suppress_ns)
      }
    }
  }

  done = send_all(recorded, policy)

  // A posting comes after the notification before its own, so only that one's suppression can hold
  // it past its window.
  spec all_sent = done.notifications
  prove every number, sent in all_sent {
    every index in sent.first..sent.end {
      suppressed_until = suppression_end(all_sent, number, policy)
      instant_after(all_sent, number) <= all[index].at_ns
        and (is_ignored(all[index], policy, suppressed_until)
          or sent.at_ns <= max(
            all[index].at_ns + policy.tuning_of(all[index].vector).window_ns,
            suppressed_until,
          ))
    }
  }

  prove every number, sent in all_sent {
    every index in sent.first..sent.end {
      (number > 0 and all_sent[number - 1].suppresses(all[index], policy))
        or sent.at_ns <= all[index].at_ns + policy.tuning_of(all[index].vector).window_ns
    }
  }

  done
}

// When a posting is delivered never depends on postings that come after that delivery. Two
// recordings begin with the same `shared` postings, so until another comes in either, they get the
// same notifications.
pub proof fn later_postings_change_nothing(
  one: Recording,
  other: Recording,
  shared: Size,
  policy: Policy,
) {
  require shared <= one.postings.size and shared <= other.postings.size
  require one.postings[..shared] == other.postings[..shared]

  claim every number, sent in replay(one, policy).notifications {
    if are_after(sent.at_ns, one.postings, shared)
        and are_after(sent.at_ns, other.postings, shared) {
      replay(other, policy).notifications.get(number) == sent
    }
  }

  if replay(one, policy) returns ours and replay(other, policy) returns theirs {
    prove every number, sent in ours.notifications {
      if are_after(sent.at_ns, one.postings, shared)
          and are_after(sent.at_ns, other.postings, shared) {
        theirs.notifications.get(number) == sent
      }
    } by {
      replays_agree(ours, theirs, one, other, shared, policy, number)
    }
  }
}

// ## Terms
// `is_ignored` and `asked_time` repeat what `Policy.lets_ask` and `Tuning.delay` work out. Keep
// them apart, or one slip would change both the code and the claims that check it.

// Whether it has just one window, for all vectors, and no limit or watchdog.
pub spec fn Policy.is_plain(self) -> Bool {
  @max_pending == 0 and @vectors.value.is_empty() and @watchdog_ns == 0
}

// Whether the postings from `from` on all come after that time.
pub spec fn are_after(at_ns: Int, all: [Posting], from: Int) -> Bool {
  every index in from..all.size { at_ns < all[index].at_ns }
}

// Whether the watchdog ticks at that time, if it's still running.
pub spec fn is_tick(at_ns: Int, all: [Posting], policy: Policy) -> Bool {
  policy.watchdog_ns > 0
    and all.size > 0
    and at_ns > all[0].at_ns
    and (at_ns - all[0].at_ns) % policy.watchdog_ns == 0
}

pub spec fn has_no_tick(from_ns: Int, before_ns: Int, all: [Posting], policy: Policy) -> Bool {
  every at_ns in from_ns..before_ns { not is_tick(at_ns, all, policy) }
}

pub spec fn Notification.carries(self, index: Int) -> Bool { @first <= index < @end }

pub spec fn Notification.suppresses(self, posting: Posting, policy: Policy) -> Bool {
  @at_ns < posting.at_ns < @at_ns + policy.suppress_ns
}

// When the suppression ends that follows the first `count` notifications.
pub spec fn suppression_end(sent: [Notification], count: Int, policy: Policy) -> Int {
  if 0 < count <= sent.size { sent[count - 1].at_ns + policy.suppress_ns } else { 0 }
}

// The earliest time that's after the first `count` notifications.
pub spec fn instant_after(sent: [Notification], count: Int) -> Int {
  if 0 < count <= sent.size { sent[count - 1].at_ns + 1 } else { 0 }
}

// Whether the policy lets a posting ask for no notification, given when the suppression ends.
pub spec fn is_ignored(posting: Posting, policy: Policy, suppressed_until: Int) -> Bool {
  policy.while_suppressed is :ignore and posting.at_ns < suppressed_until
}

// The time that `all[index]` asks for, if the postings from `first` on are pending.
pub spec fn asked_time(all: [Posting], first: Int, index: Int, policy: Policy) -> Int {
  require 0 <= first <= index < all.size

  posting = all[index]
  own = policy.tuning_of(posting.vector)
  pending = all[first..index + 1].count(other => other.vector == posting.vector)
  if 0 < own.max_pending <= pending { posting.at_ns } else { posting.at_ns + own.window_ns }
}

// It was sent at the earliest time that one of its postings asked for, or when the suppression
// ended if that's later. Only a tick sends it sooner.
pub spec fn Notification.is_sent_when_due(
  self,
  all: [Posting],
  policy: Policy,
  suppressed_until: Int,
) -> Bool {
  @end <= all.size
    and (is_tick(@at_ns, all, policy) or any asker in @first..@end {
      not is_ignored(all[asker], policy, suppressed_until)
        and @at_ns == max(asked_time(all, @first, asker, policy), suppressed_until)
    })
    and every index in @first..@end {
      is_ignored(all[index], policy, suppressed_until)
        or @at_ns <= max(asked_time(all, @first, index, policy), suppressed_until)
    }
}

// The first of its postings that isn't ignored raised it, and it was sent as soon as both that
// posting's window and the suppression were over.
pub spec fn Notification.is_sent_after_one_window(
  self,
  all: [Posting],
  policy: Policy,
  suppressed_until: Int,
) -> Bool {
  @end <= all.size and any raiser in @first..@end {
    not is_ignored(all[raiser], policy, suppressed_until)
      and @at_ns == max(all[raiser].at_ns + policy.window_ns, suppressed_until)
      and every earlier in @first..raiser { is_ignored(all[earlier], policy, suppressed_until) }
  }
}

pub spec fn Notification.waits_for_window_or_limit(self, all: [Posting], policy: Policy) -> Bool {
  @end <= all.size and any index in @first..@end {
    own = policy.tuning_of(all[index].vector)
    all[index].at_ns + own.window_ns <= @at_ns
      or 0 < own.max_pending <= all[@first..@end].count(one => one.vector == all[index].vector)
  }
}
