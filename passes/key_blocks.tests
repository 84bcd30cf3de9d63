test "every choice of lanes keeps the other keys, in order" {
  lanes = each(0..256)
  keys = List.filled_by(64, at => if (lanes >> (at % 8)) & 1 == 1 { u16(0x0100 + at) } else { 7 })
  var block = [u8(0); 128]
  for at, key in keys { block.store_le16(2 * at, key) }
  kept = drop(edit block, 7)
  expect List.filled_by(kept, at => block.load_le16(2 * at)) == keys.filter(key => key != 7)
}
