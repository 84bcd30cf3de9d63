// How far ahead the passes ask for memory. A prefetch is only a hint, so none of this can change an
// answer.

// How many 16-bit values fill a cache line of 64 bytes.
pub const line_size = 32

// How far ahead to ask for an array that's worked through in order, in items.
pub const read_ahead = 1024

// Asks for a whole block of 16-bit values at once. It starts `distance` past `at`.
pub inline fn prefetch_block<T: Plain>(values: [T], at: Int, distance: Int, size: Int) {
  for line in 0..size / line_size { values.prefetch(at + line_size * line + distance) }
}
