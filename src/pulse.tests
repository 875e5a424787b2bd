test "a clock may stand for 60 seconds and no more, by either of the worker's clocks" {
  (as_of, start) = (Moment.epoch(), Instant.now())
  (stand, has_stopped) = each((60s, false), (60s + 1ms, true))
  var pulse = Pulse()
  pulse.note(as_of, start)
  pulse.note(
    as_of,
    each(
      Instant { ..start, date: start.date + stand },
      Instant { ..start, timer: start.timer + stand },
    ),
  )
  expect pulse.has_stopped(as_of) == has_stopped
  expect not pulse.has_stopped(as_of + 1ms)
}
