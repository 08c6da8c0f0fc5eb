# Interrupt Posting Coalescer

This is an HTTP service for engineers who tune paravirtual devices. It tells you whether another way of batching a device's interrupts would have kept their latency within bounds. You upload a record of the interrupts, and choose the settings to compare. The service replays the record under each, and reports the longest waits, how many notifications were sent, and each interrupt that was late or lost.

## The words that it uses
- A **posting** is one interrupt that the device raised. It has a name, a time and a vector.
- A **vector** is a number that says which of the device's interrupts it was, such as 33 for "received" and 34 for "sent".
- A **trace** is a record of one device's postings.
- A **notification** wakes the guest, and delivers the postings that are **pending**, which are those that haven't been delivered yet. A posting's **wait** is the time until it's delivered.
- A **window** is how long a posting is held back, so that later ones can share its notification. That sharing is called coalescing.
- A **suppression** is a pause after each notification, during which others are held back.
- A **policy** is a named choice of window, suppression and other settings.
- A **run** is one trace, replayed under one policy and held to a **latency bound**, which is the longest that a posting may wait.

## Running it
It needs Postgres 14 or later to be installed. These commands build it and start it:

    stet build
    kit/bin/with-database tmp/main    # serves http://127.0.0.1:8080, on a development database

In production, build it with `stet release`, and set `DATABASE_URL`, `HOST`, `PORT` and `HOSTS` (the names that it answers to). It creates its own tables, and several copies can share one database. Nothing else may write to it.

**Keep it on a network that only trusted engineers can reach.** Anyone who can reach it may sign up, and each limit is for one account. So a stranger with several accounts could fill the disk, or take every connection to the database.

## A first comparison
With the server running on an empty database, run this in another terminal. It needs `jq`, and `curl` 7.82 or later. It signs up, uploads a trace of four postings, and compares two policies under a bound of 25,000 nanoseconds.

    url=http://127.0.0.1:8080
    token=$(curl -s $url/signup --json '{"name": "ann", "password": "correct horse 42"}' | jq -r .token)
    api() { path=$1; shift; curl -s "$url$path" -H "Authorization: Bearer $token" "$@"; echo; }

    api /traces --json '{"name": "boot", "device": "virtio-net", "postings": [
      {"name": "rx-1", "vector": 33, "at_ns": 0},
      {"name": "rx-2", "vector": 33, "at_ns": 20000},
      {"name": "tx-1", "vector": 34, "at_ns": 100000},
      {"name": "tx-2", "vector": 34, "at_ns": 120000}]}'
    api /policies --json '{"name": "short", "window_ns": 10000}'
    api /policies --json '{"name": "masked", "window_ns": 10000, "suppress_ns": 50000, "while_suppressed": "ignore"}'
    api /runs --json '{"trace_ids": [1], "policy_ids": [1, 2], "latency_bound_ns": 25000}'
    sleep 1
    api '/runs?device=virtio-net&verdict=lost'    # "short" passed, and "masked" didn't
    api /runs/2/vectors                           # the worst waits are 90000 and 10000
    api /runs/2/flagged                           # rx-2 was late, and tx-2 was lost

Under `short`, each posting waits for its window of 10,000, which is within the bound. Under `masked`, the first notification is at 10,000, and suppresses others until 60,000. `rx-2` comes in that time and is ignored, so it has to wait for `tx-1`'s notification, at 110,000. `tx-2` comes in the next suppression, and nothing ever delivers it.

Runs are replayed in the background, which is why the example sleeps. A run's `status` is `queued` until its report is ready, and then it's `done`. A run is **small** if its trace has at most 1,000 postings. Small and larger runs have separate queues, so neither waits for the other.

## How a trace is replayed
Times are whole nanoseconds. All vectors share one notification, which carries every posting that's pending when it's sent. A policy can also have a timer that sends one sooner than these rules do (see "The watchdog").

- A posting asks for a notification at the end of its vector's `window_ns`. But if its vector now has `max_pending` or more postings pending, itself included, it asks for one at once. A `max_pending` of 0 (the default) is no limit. Each vector is counted separately, and a notification empties every count.
- The notification is sent at the earliest time that a pending posting asked for, or when the suppression ends if that's later. So a later posting can bring it forward, but never put it back. Postings at that very instant go with it, so it may carry more than `max_pending`.
- Each notification suppresses others for `suppress_ns` (0 by default), on all vectors. `while_suppressed` says what a posting does in that time:
  - Under `defer` (the default), it still asks for a notification.
  - Under `ignore`, it asks for nothing, but counts as pending until a later posting asks. If none does, it's **lost**.
- A posting is **late** if it waits longer than its vector's `latency_bound_ns`.
- A run's `headroom_ns` is the least, over its delivered postings, of the posting's bound minus its wait. It's negative if one was late, and null while the run is queued or if nothing was delivered.
- A run's verdict is `lost` if any posting was lost, else `late` if any was late, else `pass`.

**A trace that was cut off mid-burst can show a loss that a longer one wouldn't.** The later posting that would have raised a notification is missing from it. So before you trust a loss, check that the trace ran on until the device was quiet.

## Tuning each vector
A policy's `vectors` gives some vectors their own `window_ns` and `max_pending`. What an entry leaves out, and any vector that isn't listed, takes the policy's own value. A policy is shown with its entries lowest vector first, and both settings filled in.

When you start runs, `vector_bounds` gives some vectors their own `latency_bound_ns` in all of those runs. It may be tighter or looser than the general one, which the other vectors have.

Here, going on from the example above, receive (33) is urgent, and transmit (34) can wait:

    api /traces --json '{"name": "mixed", "device": "virtio-net", "postings": [
      {"name": "tx-1", "vector": 34, "at_ns": 0},
      {"name": "rx-1", "vector": 33, "at_ns": 30000},
      {"name": "tx-2", "vector": 34, "at_ns": 50000},
      {"name": "tx-3", "vector": 34, "at_ns": 60000}]}'
    api /policies --json '{"name": "split", "window_ns": 100000, "vectors": [{"vector": 33, "window_ns": 10000}]}'
    api /policies --json '{"name": "pairs", "window_ns": 10000, "vectors": [{"vector": 34, "window_ns": 100000, "max_pending": 2}]}'
    api /runs --json '{"trace_ids": [2], "policy_ids": [3, 4], "latency_bound_ns": 10000,
      "vector_bounds": [{"vector": 34, "latency_bound_ns": 120000}]}'
    sleep 1
    api /runs/3/vectors             # the worst waits are 10000 and 100000, within bounds of 10000 and 120000
    api /runs/4/vectors             # they're 10000 and 40000
    api '/runs?sort=headroom_ns'    # both passed with a headroom of 0, since rx-1 waited its whole bound

Under both policies, `rx-1` brings the first notification forward to 40,000, and `tx-1` goes with it. `split` sends the second at 150,000, when `tx-2`'s window ends. `pairs` sends it at 60,000, when `tx-3` makes two pending.

Each vector's line shows the `window_ns`, `max_pending` and `latency_bound_ns` that applied to it. A run's own fields of those names are the general values. A listed vector that a trace doesn't have changes nothing, and gets no line.

`max_pending` is 0 to 200,000, and each list has 0 to 256 entries, in any order. Anything else gets 400, and nothing is saved or queued. So does a vector that's listed twice, with the code `repeated_vector` and an error that gives the vector.

## The watchdog
A driver that can miss a wake-up runs a timer as a safety net. A policy's `watchdog_ns` is its period, from 0 (the default, for no watchdog) to a day. It's for the whole policy, so an entry in `vectors` can't have it. With a watchdog, no posting is lost, and none waits longer than `watchdog_ns`.

- The timer starts at the trace's earliest posting. It first ticks `watchdog_ns` later, and again every `watchdog_ns`, until the whole trace has been delivered. Other notifications don't reset it.
- A tick that finds a posting pending sends a notification, even during a suppression, under both `defer` and `ignore`. If another is due at that very instant, just one is sent.
- That's a notification like any other. It carries all that's pending, including postings at that instant, and takes the place of what they had asked for. It empties every count, starts a new suppression, and is counted in `notification_count`.
- An **idle** tick, which finds nothing pending, does nothing, like a driver that polls an empty queue. It sends no notification, starts no suppression and doesn't move the later ticks. A posting at a tick's very instant is pending.

**`notification_count` doesn't count how often the timer woke.** That's about (the trace's length ÷ `watchdog_ns`) times, so a shorter watchdog costs more wake-ups even where it sends no more notifications.

Here, going on from the examples above, `masked` gets a watchdog, and `boot` loses nothing:

    api /policies --json '{"name": "watched", "window_ns": 10000, "suppress_ns": 50000, "while_suppressed": "ignore",
      "watchdog_ns": 60000}'
    api /runs --json '{"trace_ids": [1], "policy_ids": [5], "latency_bound_ns": 25000}'
    sleep 1
    api '/runs?filter=watchdog_ns%3E0'    # it's late, with 3 notifications where "masked" sent 2
    api /runs/5/flagged                   # just rx-2, which waited 40000

The notifications are at 10,000, 60,000 and 120,000. The first tick delivers `rx-2`, which had been ignored. `tx-1` is ignored in the suppression that this tick starts, and goes with the second, as does `tx-2`, which comes at that very instant.

## Routes
Bodies are JSON. Send a session's `token`, or a script's `key`, as a bearer token.

| Route | Body, or what it does |
|-|-|
| `POST /signup`, `POST /login` | `name`, `password`. Replies with a `token` |
| `POST /password` | `password`, `new_password`. Ends all sessions and keys, and replies with a new `token` |
| `POST /logout` | Ends the session |
| `POST /keys` | `label`, `password`. Replies, once, with a `key` that can only `POST /traces` |
| `POST /traces` | `name`, `device`, and `postings`, each with a unique `name`, a `vector` and `at_ns` |
| `POST /policies` | `name`, `window_ns`, and optionally `suppress_ns`, `while_suppressed`, `max_pending`, `vectors` and `watchdog_ns` |
| `POST /runs` | `trace_ids`, `policy_ids`, `latency_bound_ns`, and optionally `vector_bounds`. Queues a run for each pair |
| `GET /runs/:id` | Its `status` (`queued` or `done`), verdict, totals and headroom |
| `GET /runs/:id/vectors` | Each vector's worst wait and counts, and the settings and bound that applied to it |
| `GET /runs/:id/flagged` | Each late or lost posting, by name |
| `GET /runs` | Searches by `device`, `policy` and `verdict`, or by any of a run's fields, as in `filter=verdict != "pass" and worst_wait_ns > 5000` (URL-encoded) and `sort=-worst_wait_ns`. Those include `max_pending`, `watchdog_ns` and `headroom_ns` |
| `GET /traces`, `/policies`, `/keys` | Lists them |
| `GET /traces/:id`, `/policies/:id` | Shows one |
| `DELETE /traces/:id`, `/policies/:id`, `/runs/:id`, `/keys/:id` | Deletes one |
| `GET /healthz` | Says whether it's ready |

A list replies with `items`, and with `next` if there are more, which you pass back as `after`. `limit` asks for a smaller page. A script that retries an upload can send an `Idempotency-Key` header, so that it's saved once. NOTES.md has the limits.

A query parameter that its route doesn't take gets 400 with the code `unknown_name`, even if its value is empty, and nothing is done. Case counts, and the error names it. Only `GET /healthz` ignores its query.

Three fields of a run have fixed words: `verdict` (`pass`, `late`, `lost`), `status` (`queued`, `done`) and `while_suppressed` (`defer`, `ignore`). A filter that compares one with any other text, by `=`, `!=` or `in`, gets 400 with the code `unknown_word`. Case counts. The error names the field, the first wrong word and the allowed words.

## Sessions and keys
Signing up, logging in and changing your password each begin a session. It lasts 30 days from then, however much or little it's used. An engineer may have 20 sessions. A 21st ends the one that was used least recently, whose token then gets 401. A session's use is only noted once a minute, so in a quick burst of logins the oldest ends, even if it's in use.

**A script that uploads should use a key,** from `POST /keys`. One that logs in each time will sign you out. A key doesn't count as a session, and lasts until it's revoked or your password changes.

**To stop a leaked key, revoke it** with `DELETE /keys/:id`. That gets 204 within 5 s, whatever else you or that key are waiting for, such as the delete of a large trace. From then on nothing more is saved with the key, and an upload of its that was still waiting gets 401. Your other keys' uploads go on.

Changing your password ends your keys too, but it may wait for your own changes to end, and so may logging out. Behind a long delete, either can get 503 and leave everything as it was.

## Upgrading
Start the new build on the same database. It updates the tables itself, and runs that were queued get their reports.

**Stop the older copies.** While one is still running, a run that has a watchdog or tunes a vector may stay queued. A copy from before small runs had their own queue doesn't replay the small runs that a newer one queued, either. Those that it queued itself keep their places among the larger ones.

**Start a run with a watchdog again if it was reported by a build whose idle ticks sent notifications.** Saved reports stay as they are, so its count, its waits and its verdict may differ from today's. A run that's still queued when you upgrade gets today's answers.

A request that repeats an `Idempotency-Key` gets the first reply as it was, so a reply from before an upgrade lacks any new fields.

## What's proved, and what's tested
What's proved holds for every input, and `stet prove` checks the proofs. What's only tested has been tried on examples and generated inputs, which `stet test --scripts` runs.

These are **proved** of the replay, for every trace and policy:
- Sorting a trace by time drops and repeats no posting, and ties keep their order. If two postings share a name, the check for that finds the first repeat.
- Every posting is delivered in exactly one notification, or else it's reported as lost, and never both.
- No posting is delivered before it was posted.
- No notification is empty, there are never more of them than postings, and no two are sent at one instant.
- When a posting is delivered never depends on postings that come after that delivery.
- Each notification carries all that's pending. It's sent at just the time that "How a trace is replayed" gives, or sooner at a watchdog's tick.
- Only a tick sends a notification during a suppression.
- A notification isn't sent until one of its postings has waited its whole window, unless the watchdog ticks or a vector reaches its `max_pending`.
- With no `max_pending`, `vectors` or watchdog, it's sent when the window ends for the first posting that isn't ignored, or when the suppression ends if that's later.
- A posting that comes while nothing is suppressed is delivered within its vector's window.
- Under `defer`, nothing is lost, and no posting waits longer than the larger of its vector's window and the suppression.
- Under `ignore`, a posting is lost only if it came in the suppression after the last notification.
- With a watchdog, no posting is lost, stays pending through a tick, or waits longer than `watchdog_ns`.

These are **proved** of that replay's report, for every set of bounds:
- Each late or lost posting is flagged by name, once and in order, and no other is. A late one shows its wait.
- A run passes exactly when nothing is flagged, and its verdict is `lost` exactly when a posting was lost.
- The worst wait of a run, or of a vector, is the longest that one of its delivered postings waited.
- A run's headroom is the least that a delivered posting had left of its bound. It's negative exactly when a posting was late.
- Each vector that was posted has one line, with the right counts, and the settings and bound that applied to it. The lines add up to the run's totals.
- Working out a report always ends, and can't crash short of running out of memory.

These are **proved** of the server's steps. The proofs can't see what a SQL statement does, and they trust the library that runs background jobs:
- Each new run is saved together with a background job, which is in the small runs' queue if the database gave its trace at most 1,000 postings, and otherwise in the other. That the job names the right run is only tested.
- Nothing else adds jobs, and new runs are refused if an engineer would have over 200,000 jobs. Counting the jobs is only tested.
- A job works out the report above from the trace, policy and bounds that it read. It then goes on to save it, unless the database says that the run has gone.
- Nothing else writes a run or its report, except by deleting the run or its trace.
- Each route but the health check runs only after the check for unknown query parameters, and a search only after the check for wrong words. What those checks refuse is only tested.

These aren't proved, but are **checked by the database** as each report is saved:
- Its verdict follows from its totals, and they and its headroom agree with its vectors' lines. Those add up to the trace's number of postings, and their late and lost counts agree with the flagged postings, each of which is lost or waited longer than the bound on its vector's line.
- A report with no headroom, as an older build would save, is refused if the run has postings and uses `max_pending`, `vectors` or `vector_bounds`.
- A report from a build that has no watchdog, or whose idle ticks send notifications, is refused if the run's policy has a watchdog.
- A run's verdict and totals are saved only once. Its vectors and flagged postings aren't checked again after that.

These are **only tested**:
- The report that the routes show is the proved one, field for field. They're compared on small generated traces, tunings, watchdogs and bounds, odd names and the largest times, and the largest trace goes through the built server.
- A policy's entries are filled in and sorted, and a bad list, a bad `watchdog_ns` or a repeated vector is refused.
- After an upgrade, old policies and runs show the new fields, reports that counted idle ticks stay as they are, and runs that were queued get their reports.
- An accepted run is reported once and whole, through simulated crashes, lost replies and days of refused saves, and when one of two real servers is killed.
- Small runs finish while larger ones are held up, and the other way round. Twenty small runs take under 5 s behind 18 of the largest.
- Engineers are kept apart on every route, and what one is sent doesn't depend on another's traces, policies or reports. Ids are the exception (see NOTES.md).
- Others are still served while one engineer's requests are held up, and an engineer's work reads few rows in a database that another has filled.
- A key is revoked within 5 s behind each kind of its engineer's requests, on two real servers, and none of its uploads is saved after that.
- Each route but the health check refuses a query parameter that it doesn't read, changes nothing then, and still gives 401 to a caller who may not use it.
- A generated filter is refused if it has a wrong word, and otherwise finds the runs that match.
- Uploads, repeated requests, search, sign-in and the end of a session work as described, and each quota holds at its limit.
