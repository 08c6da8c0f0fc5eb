# Reviews

## 2027-01-07, of f50a064
**No bug found.** This review looked where the one below didn't. That one's five gaps are still open, and here are three more.

### For the owner to decide
1. **A key that's uploading can't be revoked while its engineer's large trace is being deleted.** NOTES.md allows a 503 for a request that waits too long, but a leaked key is likely to be in use just when it has to be revoked.
   - Input: delete a trace of 200,000 postings that has 250 runs, with every posting late. That took 82 s. Meanwhile, send one upload with a key, and then `DELETE /keys/:id` for that key, from another session.
   - The revocation got 503 after 30 s, with "it can't be done now". The key stayed active, and its upload was saved once the delete had ended.
   - Changing the password is no way around it. With a smaller delete held up by a lock in the database, `POST /password` waited behind it too.
2. **Small runs wait behind other engineers' large ones, again for each run.** Three engineers each queued 6 runs of 200,000 late postings. A fourth's one run of two postings then took 7 s, and their next 20 took 25 s, by when nearly all of the large ones were done. With no large runs queued, 6,000 such runs took under a minute. No run was lost, and no rule promises more.
3. **Sessions end in ways that README.md and NOTES.md don't give.** An engineer's 21st session ends the one that was used least recently. So a script that logs in for each upload, in place of using a key, signs its engineer out. By the library's defaults, a session also ends after 12 idle hours or 30 days, which I didn't wait for.

### What was tried
All of it went through the built server, on Postgres.
- **Search against a model:** 2,000 generated filters, each with a sort by one to five fields and read page by page, found the right runs in the right order. They had nulls under `not`, one field against another, decimals, huge numbers, times with an offset, and `like`, `contains` and `starts_with` on names with `%`, `_`, quotes, backslashes and accents. A search's cursor was refused on other routes, and under a sort by another field.
- **Search at the quota:** on 100,000 runs, filters of 400 terms and a sort by every field took at most 0.5 s a page. Paging through them all, while they were being replayed, gave each once.
- **The quota of postings, filled for real:** 250 runs of 200,000 late postings on 65,536 vectors were all reported, in 25 minutes, and a 251st got 409. Another engineer was served at once while that trace was deleted.
- **Uploads:** 30 of the largest at once on one key were each saved once, and held up nobody else. Indented, escaped and chunked bodies were saved, up to the 40 MiB limit. Bodies that were cut off, compressed, doubled or deeply nested were refused, as was one whose key was revoked midway.
- **Repeats:** one `Idempotency-Key` from a session, two keys and a stranger, on another route, after a refusal, and with one digit changed in a large body.
- **Accounts and paths:** names that differ by case or look like a key's, 60 logins during a slow delete, and escaped, doubled and absolute paths.
- **Stale statistics:** a large report just after the runs had grown from 80 to 20,000, and deleting thousands of small runs after a few large ones. Neither was slow.
- **A backup** taken with 6 runs queued, and restored to a new database, gave the same reports as the original.
- **README.md's three examples,** run as written, gave what their comments say.

## 2027-01-07, of 456552e
**No bug found.** One documented gap can turn a late run into a pass, and it's first below.

### For the owner to decide
1. **Leaving out a watchdog's idle ticks can make a run pass that would be late.** NOTES.md asks about idle ticks, but gives the harm as just a low `notification_count`. They start no suppression either, so the waits and the verdict change too.
   - Input: README.md's policy `watched` (a window of 10,000, a suppression of 50,000, `ignore`, a watchdog of 60,000), a bound of 25,000, and `a` at 0 and `b` at 70,000, on vector 33.
   - By the ticket, the tick at 60,000 starts a suppression, so `b` is ignored until the tick at 120,000. It waits 50,000, and is late. But that's 3 notifications for 2 postings, which SPEC.md forbids.
   - The program says `pass`, with a worst wait of 10,000, a headroom of 15,000 and nothing flagged. No field shows that a tick was left out.
   - Add a second posting at 0, and it says that `b` is late, after 50,000.
   - Of 2,800 generated runs with a watchdog, 19 passed that would be late if every tick sent. None went the other way. Of NOTES.md's three choices, "never send" would keep such passes.
2. **The same gap hides a watchdog's cost.** With two postings a second apart and a window of a second, watchdogs of 1,000 and of 500,000,000 both show 2 notifications. The first would really tick a million times.
3. **A trace that's cut off shows a loss, and the report doesn't mark it as doubtful.** Under `masked` with a bound of 100,000, postings at 0 and 20,000 give `lost`. One more at 60,000 gives `pass`. README.md warns of it.
4. **Anyone who can reach the service can fill its disk.** Sign-up is open, and quotas are for each account. This review's few accounts saved 2 GB of flagged postings in minutes, within their quotas. Twenty comparisons with an `Idempotency-Key` saved about 8 MB of replies outside the quotas, in under 2 s. README.md asks for a trusted network.
5. **Ids show how busy the others are.** One engineer's traces got 364 and 368, since another had uploaded three in between.

### What was tried
All of it went through the built server, on Postgres.
- **Answers:** 4,000 generated runs agreed with a new model of README.md's rules, in their totals, vectors' lines and flagged postings. They mixed watchdogs, limits, entries, bounds, both kinds of suppression, ties, unsorted and empty traces, odd names and the largest times.
- **Input:** fractions, exponents, nulls, NULs, repeated and unknown fields and parameters, and malformed ids.
- **Search:** about 50 odd filters, odd device and policy names, and paging through 4,000 runs by each field in both directions.
- **Size:** 200,000 postings with 100-byte names on 65,536 vectors, under 256 entries and bounds, took under 3 s a run. A watchdog of 1 over the whole range of times was immediate. 100,000 small runs took about 160 s, while another engineer's run took under a second.
- **Strangers and repeats:** another engineer's ids, a key on other routes, a revoked key, a changed password, and an `Idempotency-Key` sent eight times at once to two copies, or again after a delete. Wrong passwords were slowed down after a few dozen.
- **Races and restarts:** deleting runs, traces and policies as runs started or were replayed, killing both copies while they were busy, and cutting the database's connections. Each run that remained got one whole report.
- **Upgrading** from the build before the watchdog: an old run kept its answer. While the old copy ran, 9 of 20 runs with a watchdog stayed queued, as README.md warns. All had the right verdict and count 11 s after it stopped.
