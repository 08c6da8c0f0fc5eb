// The terms and lemmas that only the proofs of claims.stet need.
part of replay

// ## What `send_all` keeps true

// The first posting that's pending after the first `count` notifications.
spec fn first_after(sent: [Notification], count: Int) -> Int {
  if 0 < count <= sent.size { sent[count - 1].end } else { 0 }
}

// Whether they carry each of the first `end` postings once, each taking all that's pending.
spec fn carry_in_order(sent: [Notification], end: Int, all: [Posting]) -> Bool {
  0 <= end <= all.size
    and end == first_after(sent, sent.size)
    and every number, one in sent { one.first == first_after(sent, number) }
    and every index in 0..all.size {
      sent.count(one => one.carries(index)) == if index < end { 1 } else { 0 }
    }
    and every later in 0..sent.size {
      every earlier in 0..later { sent[earlier].end <= sent[later].first }
    }
    and every one in sent {
      one.first < one.end <= end
        and every index in one.first..one.end { all[index].at_ns <= one.at_ns }
        and are_after(one.at_ns, all, one.end)
    }
}

// Whether it's sent when it's due, and carries just what's been posted by then.
spec fn Notification.is_due_in(
  self,
  all: [Posting],
  policy: Policy,
  suppressed_until: Int,
) -> Bool {
  @first < @end <= all.size
    and @is_sent_when_due(all, policy, suppressed_until)
    and has_no_tick(all[@first].at_ns, @at_ns, all, policy)
    and are_after(@at_ns, all, @end)
    and every index in @first..@end { all[index].at_ns <= @at_ns }
}

// Whether it waited for a window or a limit, unless it's a tick's, and held no posting longer than
// the policy allows. `from_ns` is just after the one before it, and none of its postings is
// earlier.
spec fn Notification.has_allowed_waits(
  self,
  all: [Posting],
  policy: Policy,
  suppressed_until: Int,
  from_ns: Int,
) -> Bool {
  @end <= all.size
    and (not policy.is_plain() or @is_sent_after_one_window(all, policy, suppressed_until))
    and (is_tick(@at_ns, all, policy) or @waits_for_window_or_limit(all, policy))
    and every index in @first..@end {
      posting = all[index]
      from_ns <= posting.at_ns
        and (policy.watchdog_ns == 0 or @at_ns <= posting.at_ns + policy.watchdog_ns)
        and (is_ignored(posting, policy, suppressed_until)
          or @at_ns
            <= max(posting.at_ns + policy.tuning_of(posting.vector).window_ns, suppressed_until))
    }
}

// Whether each is sent at the right time, given the one before it and the suppression that it
// began.
spec fn are_timed_right(sent: [Notification], all: [Posting], policy: Policy) -> Bool {
  every number, one in sent {
    suppressed_until = suppression_end(sent, number, policy)
    one.is_due_in(all, policy, suppressed_until)
      and one.has_allowed_waits(all, policy, suppressed_until, instant_after(sent, number))
  }
}

// Whether it's what replaying those postings gives. Its notifications carry them in order and at
// the right times, and any that are left over were ignored, with no watchdog to deliver them.
spec fn Replay.is_of(self, all: [Posting], policy: Policy) -> Bool {
  suppressed_until = suppression_end(@notifications, @notifications.size, policy)
  carry_in_order(@notifications, @lost_from, all)
    and are_timed_right(@notifications, all, policy)
    and every index in @lost_from..all.size {
      policy.watchdog_ns == 0 and is_ignored(all[index], policy, suppressed_until)
    }
}

// ## Why later postings change nothing

// If the notifications before it agree, the next starts from the same state in both.
proof fn replays_agree(
  ours: Replay,
  theirs: Replay,
  one: Recording,
  other: Recording,
  shared: Size,
  policy: Policy,
  number: Size,
) {
  require shared <= one.postings.size and shared <= other.postings.size
  require one.postings[..shared] == other.postings[..shared]
  require ours.is_of(one.postings, policy) and theirs.is_of(other.postings, policy)
  require number < ours.notifications.size

  claim if are_after(ours.notifications[number].at_ns, one.postings, shared)
      and are_after(ours.notifications[number].at_ns, other.postings, shared) {
    theirs.notifications.get(number) == ours.notifications[number]
  }

  decreases number

  sent = ours.notifications[number]
  if are_after(sent.at_ns, one.postings, shared) and are_after(sent.at_ns, other.postings, shared) {
    if number > 0 {
      // The one before it was sent earlier, so the postings that differ come after that too.
      prove ours.notifications[number - 1].at_ns < sent.at_ns
      replays_agree(ours, theirs, one, other, shared, policy, number - 1)
    }

    suppressed_until = suppression_end(ours.notifications, number, policy)

    // It begins with the same posting in both, and carries only shared ones.
    prove sent.first == first_after(theirs.notifications, number)
    prove sent.end <= shared
    due_in_both(sent, one, other, shared, policy, suppressed_until)
    only_one_is_due(sent, theirs.notifications[number], other, policy, suppressed_until)
  }
}

// Only the postings that it carries, and the first of all, decide that it's due.
proof fn due_in_both(
  sent: Notification,
  one: Recording,
  other: Recording,
  shared: Size,
  policy: Policy,
  suppressed_until: Int,
) {
  require sent.end <= shared <= one.postings.size and shared <= other.postings.size
  require one.postings[..shared] == other.postings[..shared]
  require sent.is_due_in(one.postings, policy, suppressed_until)
  require are_after(sent.at_ns, other.postings, shared)

  claim sent.is_due_in(other.postings, policy, suppressed_until)

  prove every index in 0..shared { one.postings[index] == other.postings[index] }
}

// The earlier of two would be a tick or an asked time that the later one had let pass.
proof fn only_one_is_due(
  a: Notification,
  b: Notification,
  recorded: Recording,
  policy: Policy,
  suppressed_until: Int,
) {
  require a.first == b.first
  require a.is_due_in(recorded.postings, policy, suppressed_until)
  require b.is_due_in(recorded.postings, policy, suppressed_until)

  claim a == b

  prove a.at_ns == b.at_ns
}
