import half { F16 }
import sim
import tasks
import ../halfsort { first_few, rank }
import ../sorting/long_rank
import ../testing/fixtures { zeros }

// Stands in for u32, with a limit that a test can reach. Like u32, it panics on a larger number.
const max_small_rank = long_rank.min_size
data SmallRank { number: Int } where 0 <= number <= max_small_rank

SmallRank is BuiltIn

SmallRank is Rank {
  max_rank = max_small_rank
  fn from_int(number: Int) -> SmallRank { SmallRank { number } }
  fn as_int(self) -> Int { @number }
}

// The first value is the highest, and the rest tie.
fn small_ranks(size: Size) -> List<Int> {
  var values = zeros(size), ranks = List.filled(size, SmallRank { number: 0 }), scratch = copy ranks
  values[0] = F16.from_f64(1.0)
  rank(values, edit ranks, edit scratch)
  ranks.map(place => place.number)
}

// With one more value than the highest rank, a count of them no longer fits, so the form changes.
test "ranks can go up to their type's limit" {
  size = max_small_rank + each(0, 1)
  expect small_ranks(size) == List.filled_by(size, at => if at == 0 { size - 1 } else { at - 1 })
}

test "more values than their type has ranks for panic" {
  sim.allow_panics(1)
  expect tasks.isolated(() => small_ranks(max_small_rank + 2)) fails tasks.StopReport { .. }
}

// The last value is the highest, and the rest tie.
fn small_positions(size: Size, wanted: Size) -> List<Int> {
  var values = zeros(size), picked = zeros(wanted), scratch = zeros(wanted)
  var positions = List.filled(wanted, SmallRank { number: 0 }), spare = copy positions
  values[size - 1] = F16.from_f64(1.0)
  _ = first_few(values, edit picked, edit positions, edit scratch, edit spare, :descending)
  positions.map(at => at.number)
}

test "positions can go up to their type's limit" {
  expect small_positions(max_small_rank + 1, 2) == [max_small_rank, 0]
}

test "more values than their type has positions for panic, even if none are wanted" {
  sim.allow_panics(1)
  expect tasks.isolated(() => small_positions(max_small_rank + 2, 0)) fails tasks.StopReport { .. }
}
