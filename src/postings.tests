test "a block, worked by hand" {
  expect encode_block([0, 1, 5, 306]) == [0, 0, 3, 0xac, 0x02]
  expect decode_block([0, 0, 3, 0xac, 0x02]) == [0, 1, 5, 306]
}

test "a block that's cut short, or whose positions are too large, is refused" {
  expect decode_block([0, 0xac]) is none
  largest = encode_block([1 << 55])
  expect decode_block(largest + largest + largest) is none
}

test "a list is cut into full blocks, and then the rest" {
  count = each(0, 1, 127, 128, 129, 256, 300)
  var writer = Writer.new(), found = List<Size>()
  for i in 0..count { writer.add(3 * i) }
  for block in writer.blocks() {
    positions = decode_block(block.bytes) else panic("the block didn't read back")
    expect block.first == positions[0]
    expect positions.size == min(128, count - found.size)
    found.extend(positions)
  }

  expect writer.count == count
  expect found == List.filled_by(count, i => Size(3 * i))
}
