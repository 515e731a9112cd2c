// Times a call for the benchmarks, and prints the result.

// Prints the best time of several runs. `describe` sees each run's result, and isn't timed.
pub fn print_best<T, E>(
  title: Str,
  runs: Size,
  call: fn() -> T fails E,
  describe: fn(T) -> Text fails E,
) fails E {
  var times = List<Duration>(), outcome = ""
  for _ in 0..runs {
    start = Clock.monotonic()
    found = call()
    times.push(Clock.monotonic() - start)
    outcome = describe(found)
  }

  print_time(title, times.min() else panic("there's at least one run"), outcome)
}

pub fn print_time(title: Str, time: Duration, outcome: Str = "") {
  millis = (time.float_seconds() * 1000.0).to_fixed(3)
  Console.print("{title.pad_end(44)}{millis.pad_start(11)} ms   {outcome}".trim_end())
}
