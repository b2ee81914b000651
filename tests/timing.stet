// Times work against a yardstick on the same machine, for the scripts that check speed.

pub data TooSlow { name: Text, times_as_long: F64 }

pub fn time_of<E>(work: fn() fails E) -> Duration {
  start = Clock.monotonic()
  work()
  Clock.monotonic() - start
}

// Returns the work's answer, if it takes under `most` times as long as the yardstick for that
// answer. Work that's too slow is timed again, since the machine may have been busy for a moment.
pub fn expect_quick<T: Owned, E>(
  name: Str,
  most: F64,
  work: fn() -> T fails E,
  yardstick: fn(T) -> Duration fails E,
) -> T {
  var times_as_long = 0.0
  for _ in 0..2 {
    start = Clock.monotonic()
    answer = work()
    time = Clock.monotonic() - start
    times_as_long = time.float_seconds() / yardstick(answer).float_seconds()
    Console.print("{name}: {time}, which is {times_as_long.to_fixed(2)} times as long")
    if times_as_long < most { return answer }
  }

  fail TooSlow { name, times_as_long }
}
