// Notices when the scoreboard's clock has stopped.

const longest_stand: Duration = 60s

// The worker's own time. The timer misses a sleep of its machine, and the date can be put back.
pub data Instant { date: Moment, timer: MonotonicTime }

pub fn Instant.now() -> Instant { Instant { date: Clock.now(), timer: Clock.monotonic() } }

// `first_given` says when each `as_of` first came. It has more than the latest, since a clock that
// stands may take turns with replies that are refused.
pub type Pulse {
  pub readonly first_given: Map<Moment, Instant> = Map(),
  stopped_at: Moment? = none,
}

pub fn Pulse.new() -> Pulse { Pulse {} }

// Whether the clock was seen to stop at this time, or at a later one.
pub fn Pulse.has_stopped(self, as_of: Moment) -> Bool {
  @stopped_at is some(stopped_at) and as_of <= stopped_at
}

pub spec fn Pulse.has_stood(self, as_of: Moment, now: Instant) -> Bool {
  @first_given.get(as_of) is some(first)
    and (now.timer - first.timer > 60s or now.date - first.date > 60s)
}

pub fn Pulse.note(edit self, as_of: Moment, now: Instant) {
  claim every time: Moment {
    @has_stopped(time)
      == ((old self).has_stopped(time) or (time <= as_of and (old self).has_stood(as_of, now)))
  }

  claim @first_given.get(as_of) == ((old @first_given).get(as_of) else now)
  claim every time, first in old @first_given { @first_given.get(time) == first }

  first = @first_given.get_or_insert(as_of, now)
  stood_for = max(now.timer - first.timer, now.date - first.date)
  if stood_for > longest_stand and not @has_stopped(as_of) { @stopped_at = as_of }
}

pub fn Pulse.forget_before(edit self, as_of: Moment) {
  claim every time: Moment { @has_stopped(time) == (old self).has_stopped(time) }
  claim every time, first in old @first_given { time < as_of or @first_given.get(time) == first }

  @first_given.retain((time, _) => time >= as_of)
}
