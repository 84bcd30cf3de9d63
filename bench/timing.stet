// How the benchmarks time their work. Times are in seconds until they're printed.

pub fn seconds(work: fn()) -> F64 {
  start = Clock.monotonic()
  work()
  (Clock.monotonic() - start).float_seconds()
}

// The shortest of the times that `round` returns. It times itself, so it can leave out its setup.
pub fn best_of(rounds: Size, round: fn() -> F64) -> F64 {
  var best = F64.infinity()
  for _ in 0..rounds { best = min(best, round()) }
  best
}

// How many times as long `work` takes as `other`. They alternate, and this is the median of the
// rounds, so that a busy machine slows both alike.
pub fn median_ratio(rounds: Size, work: fn(), other: fn()) -> F64 {
  List.filled_by(rounds, _ => seconds(work) / seconds(other)).sorted_by(ratio => ratio)[rounds / 2]
}

// A time in milliseconds, for a column of a table.
pub fn ms_column(time: F64, decimals: Size, width: Size) -> Text {
  (time * 1e3).to_fixed(decimals).pad_start(width)
}
