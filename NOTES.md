# Notes

## Rules that must always hold
1. Every posted interrupt is delivered in exactly one notification, or it's reported as lost.
2. No notification carries a vector before that vector was posted.
3. A posting is flagged as late, by name, exactly when it waited longer than its own vector's bound, and a run with a late or lost posting never passes.
4. No notification is empty, so their number never exceeds the number of postings, even with a watchdog.
5. A run that was accepted, small or large, gets its report, once and whole, even across a crash or an upgrade. Its verdict, totals and headroom agree with its vectors' lines and flagged postings.
6. Nobody sees or changes another engineer's traces, policies, runs or keys, and no refusal tells whether one exists: it gets 404, as a missing one does. A build script's key can only upload, and gets 401 on any other signed-in route.
7. One engineer's requests can't take all of the connections to the database, and no statement goes through the others' rows in place of an index.
8. A filter that compares `verdict`, `status` or `while_suppressed` with a text that isn't one of that field's words, by `=`, `!=` or `in`, is refused, wherever in the filter that is.
9. A request with a query parameter that its route doesn't take is refused, and changes nothing. The health check is the one exception.
10. Under `defer`, no posting waits longer than the larger of its own vector's window and the suppression, whatever the other vectors' settings are.
11. With a watchdog, no posting is lost, and none waits longer than `watchdog_ns`.
12. When a posting is delivered never depends on postings that come after that delivery.
13. Once a key's revocation has been answered with 204, nothing more is saved with that key. A revocation doesn't wait for anything that its engineer or that key is waiting for.
14. A small run, whose trace has at most 1,000 postings, never waits for a larger one to finish, and small runs never keep a larger one from its report.

## Other rules
- Suppression is the policy's alone. A trace doesn't record the guest's own masking.
- A run doesn't show the `vector_bounds` that it was started with.
- A posting at the instant that a suppression ends isn't suppressed.
- Postings may be uploaded in any order, and are replayed by time, with ties in the order given. A flagged posting's `position` counts from 0 in that replayed order.
- Two postings of one vector stay two postings, each with its own wait, even if one notification carries both.
- A lost posting has no wait, so it isn't counted as late or in a worst wait. A worst wait is null if nothing was delivered.
- A window that's still open at the end of a trace runs out and sends its notification, unless a tick comes first.
- An empty trace is accepted, and passes.
- Traces and policies can't be edited. An engineer's policies have different names, but their traces needn't.
- Deleting a trace deletes its runs. Deleting a policy gets 409 while a run uses it.
- `POST /runs` queues all of its runs or none. An id that's listed twice counts once.
- A queued run has a null verdict, and its vectors and flagged postings get 409, not an empty list.
- Traces, policies and runs are listed newest first. `device` and `policy` in a search match exactly, case included. Nulls come last in a sort, whichever way it goes.
- A page has at most 100 items, or 1,000 of a run's vectors or flagged postings. A larger `limit` gets 400.
- Ids are counted across all engineers. So the gaps in one's own may show how many traces, policies and runs the others have added, though not what they hold.
- An unknown query parameter is refused after the path, the method and the token have been checked, and before the id or the body is looked at. So a missing run with one gets 400, and so does `POST /login`, even with a wrong password, which isn't tried. If there are several, the error names the first.
- Each copy of the server serves an engineer two reads, two changes, two revocations and two calls that add a key, log out or change their password at a time, and the rest wait. One that waits too long isn't done: an upload gets 429 or 503 after 2 minutes, or 401 if its key has ended, and the others get 503 after 30 s.
- A key's upload that waits for another change asks again every half second, and the server logs a lock timeout for that. So it has no fixed place among the changes that other copies are serving.
- A revocation that has passed sign-in is done even if its session ends meanwhile.
- A name is 1 to 100 bytes, with no NUL. A vector is 0 to 65,535, `at_ns` is 0 to 4 × 10^18, and a window, a suppression or a bound is at most a day.
- A null in place of an optional list or setting gets 400. If several vectors are listed twice, the error names the lowest.
- A trace has at most 200,000 postings, in a body of at most 40 MiB. One request compares at most 50 traces under 20 policies.
- An engineer may keep 10,000 traces with 20 million postings in all, 1,000 policies, and 100,000 runs whose traces add up to 50 million postings. Past that, an addition gets 409.
- A run that's deleted while it's queued keeps its place until its turn comes. `POST /runs` gets 429 if it would leave an engineer with over 200,000 places, counting runs of all sizes.
- Each copy of the server replays two small runs and two larger ones at a time, and at most one of each size for an engineer. So reports needn't come in the order that their runs were started.
- Requests aren't rationed beyond the limits above. The reply to a request with an `Idempotency-Key` is kept for a day outside the quotas, which is about 400 KB for a comparison of 1,000 runs.
- A different request under the same `Idempotency-Key` gets 409 with the code `key_reused`.
