# Interrupt Posting Coalescer

An HTTP service on Postgres that replays traces of a virtual device's interrupts under coalescing and suppression policies, and reports any posting that was late or lost.
