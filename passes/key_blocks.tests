test "every choice of lanes keeps the other keys, in order" {
  (lanes, dropped) = (each(0..256), u16(7))
  all = List.filled_by(2 * row_size, at => {
    if (lanes >> (at % 8)) & 1 == 1 { u16(0x0100 + at) } else { dropped }
  })

  var block = [u8(0); 2 * row_bytes]
  for at, key in all { block.store_le16(2 * at, key) }
  kept = drop(edit block, dropped)
  expect List.filled_by(kept, at => block.load_le16(2 * at)) == all.filter(key => key != dropped)
}

// Percentiles are proved to count fewer zeros than this one by one, so raising it weakens that.
test "a key is worth dropping once it's an eighth of a block" {
  expect min_copies(512) == 64 and min_copies(1024) == 128
}
