# Notes

## Open questions about the spec
- **What is notification suppression?** The spec doesn't define it. Here it's a time after each notification in which no other is sent, as when a guest masks notifications while it handles one. A trace doesn't record the guest's own masking.
- **How is a posting lost?** Here, only by a missed wake-up: under a policy that ignores suppressed postings, they stay pending until a later posting raises a notification. If none does before the trace ends, they're lost. So a trace that was cut off mid-burst can show losses that a longer one would show as waits.
- **Whose is the latency bound?** Here it's given when runs are started, and isn't part of a policy, so that the policies in a comparison are held to the same bound.
- **Do engineers share their work?** Here they don't. Anyone who can reach the service may sign up, and sees only their own traces, policies and runs.
- **May engineers tell how busy the others are?** Here they can. Ids are counted across all engineers, so the gaps in one's own show how many traces, policies and runs the others have added, though not what they hold. Hiding that would take random ids, which changes the API.
- **May a build script do more than upload?** Here its key can't start or read runs.
- **Should sign-up be closed, or requests be rationed?** Here neither is. Every limit is for one account, so a stranger with several can fill the disk or take every connection. And the reply to a request with an `Idempotency-Key` is kept for a day outside the quotas, which is 375 KB for a comparison of 1,000 runs.
- **Should a misspelled search be refused?** Here only some are. `verdict=Lost` gets 400, but `filter=verdict = "Lost"` finds nothing, as if nothing was lost. An unknown parameter is ignored, so `?status=queued` lists every run, unlike `filter=status = "queued"`.
- **Will anything else write to the database?** Here nothing does. A flagged posting that's deleted by hand goes unnoticed, and leaves a `lost` run with an empty list. Watching for that made deleting a large trace ten times as slow.

## Rules that must always hold
1. Every posted interrupt is delivered in exactly one notification, or it's reported as lost.
2. No notification carries a vector before that vector was posted.
3. Any posting that waits longer than the latency bound is flagged by name, and a run with a late or lost posting never passes.
4. The number of notifications never exceeds the number of postings.
5. A run that was accepted gets its report, once and whole, even if the server crashes. Its verdict and totals agree with its vectors and flagged postings.
6. Nobody sees or changes another engineer's traces, policies, runs or keys, and a build script's key can only upload.
7. One engineer's requests can't take all of the connections to the database, and no statement goes through the others' rows in place of an index.

## Other rules
- A posting at the very instant of a notification goes with it. One at the instant that a suppression ends isn't suppressed.
- Postings may be uploaded in any order, and are replayed by time, with ties in the order given. A flagged posting's `position` counts from 0 in that replayed order.
- Two postings of one vector stay two postings, each with its own wait, even if one notification carries both.
- A lost posting has no wait, so it isn't counted as late or in a worst wait. A worst wait is null if nothing was delivered.
- A window that's still open at the end of a trace runs out and sends its notification.
- An empty trace is accepted, and passes.
- Traces and policies can't be edited. An engineer's policies have different names, but their traces needn't.
- Deleting a trace deletes its runs. Deleting a policy gets 409 while a run uses it.
- `POST /runs` queues all of its runs or none. An id that's listed twice counts once.
- A queued run has a null verdict, and its vectors and flagged postings get 409, not an empty list.
- Traces, policies and runs are listed newest first. `device` and `policy` in a search match exactly, case included. Nulls come last in a sort, whichever way it goes.
- Another engineer's trace, policy or run gets 404. A key gets 401 on any signed-in route but the upload.
- Each copy of the server serves an engineer two reads, two changes and two calls on their keys or session at a time, and the rest wait. One that waits too long isn't done: an upload gets 429 or 503 after 2 minutes, and the others get 503 after 30 s.
- A name is 1 to 100 bytes, with no NUL. A vector is 0 to 65,535, `at_ns` is 0 to 4 × 10^18, and a window, a suppression or a bound is at most a day.
- A trace has at most 200,000 postings, in a body of at most 40 MiB. One request compares at most 50 traces under 20 policies.
- An engineer may keep 10,000 traces with 20 million postings in all, 1,000 policies, and 100,000 runs whose traces add up to 50 million postings. Past that, an addition gets 409.
- A run that's deleted while it's queued keeps its place until its turn comes. `POST /runs` gets 429 if it would leave an engineer with over 200,000 places.
