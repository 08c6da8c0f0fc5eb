// The settings that a recording is replayed under.
part of replay

// A length of time in nanoseconds, up to a day.
pub type Span = Int where 0 <= it <= 86_400_000_000_000

// How many of a vector's postings may be pending before one asks for a notification at once. 0 is
// no limit.
pub type PendingLimit = Int where 0 <= it <= 200_000

// What a posting does if it comes while notifications are suppressed. It stays pending either way.
// - `defer`: it still asks for a notification, which waits for the suppression to end.
// - `ignore`: it asks for none, and so depends on a later posting to ask.
pub type Suppressed = defer | ignore
pub Suppressed is Json
pub Suppressed is Row

// When a vector's postings ask for a notification.
pub data Tuning { vector: Vector, window_ns: Span, max_pending: PendingLimit }
pub Tuning is Json { is_saved = true }

// `window_ns` and `max_pending` are for each vector that isn't in `vectors`. Every notification
// suppresses others for the next `suppress_ns`, but not the watchdog, which ticks every
// `watchdog_ns` from the earliest posting. 0 is no watchdog.
pub data Policy {
  window_ns: Span,
  suppress_ns: Span,
  while_suppressed: Suppressed,
  max_pending: PendingLimit = 0,
  vectors: json.AsText<List<Tuning>> = json.AsText(List<Tuning>()),
  watchdog_ns: Span = 0,
}

pub Policy is Row

pub fn Policy.tuning_of(self, vector: Vector) -> Tuning {
  claim result.vector == vector
  claim if @vectors.value.any(entry => entry.vector == vector) {
    @vectors.value.has(result)
  } else {
    result.window_ns == @window_ns and result.max_pending == @max_pending
  }

  @vectors.value.first_where(entry => entry.vector == vector)
    else Tuning { vector, window_ns: @window_ns, max_pending: @max_pending }
}
