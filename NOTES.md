# Notes

## Open questions about the spec
- **What is notification suppression?** The spec doesn't define it. Here it's a time after each notification in which no other is sent, as when a guest masks notifications while it handles one. A trace doesn't record the guest's own masking.
- **How is a posting lost?** Here, only by a missed wake-up: under a policy that ignores suppressed postings, they stay pending until a later posting raises a notification. If none does before the trace ends, they're lost. So a trace that was cut off mid-burst can show losses that a longer one would show as waits.
- **Whose is the latency bound?** Here it's given when runs are started, and isn't part of a policy, so that the policies in a comparison are held to the same bound.
- **Do engineers share their work?** Here they don't. Anyone who can reach the service may sign up, and sees only their own traces, policies and runs.
- **May a build script do more than upload?** Here its key can't start or read runs.

## Rules that must always hold
1. Every posted interrupt is delivered in exactly one notification, or it's reported as lost.
2. No notification carries a vector before that vector was posted.
3. Any posting that waits longer than the latency bound is flagged by name, and a run with a late or lost posting never passes.
4. The number of notifications never exceeds the number of postings.
5. A run that was accepted gets its report, once and whole, even if the server crashes.
6. Nobody sees or changes another engineer's traces, policies, runs or keys, and a build script's key can only upload.
