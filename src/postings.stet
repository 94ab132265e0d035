// A posting list has the positions at which one pair of groups occurs, in rising order. It's stored
// in blocks, so that a search can skip those that it doesn't need. A block has a varint for each
// position, which counts the positions that were passed over since the one before.
import cursor
import leb128

pub const block_size = 128

pub spec fn is_rising(xs: [Size]) -> Bool {
  every i in 0..xs.size {
    every j in i + 1..xs.size { xs[i] < xs[j] }
  }
}

// The bytes of a block, where `floor` is the lowest that the first position could be.
spec fn block_bytes(positions: [Size], floor: Int) -> List<u8> {
  if positions.size == 0 { return [] }
  leb128.encoding(max(positions[0] - floor, 0)) + block_bytes(positions[1..], positions[0] + 1)
}

pub fn encode_block(positions: [Size]) -> List<u8> {
  proved require is_rising(positions)

  claim result == block_bytes(positions, 0)

  var bytes = List<u8>(), floor = 0
  for position in positions {
    leb128.put(edit bytes, u64(position - floor))
    floor = position + 1
  }

  bytes
}

// Returns none if the bytes aren't a block.
pub fn decode_block(bytes: [u8]) -> List<Size>? {
  claim if result is some(positions) { is_rising(positions) }
  claim every positions: List<Size> {
    if is_rising(positions) and bytes == block_bytes(positions, 0) { result == positions }
  }

  var input = cursor.new(bytes), found = List<Size>(), floor = 0
  while not input.is_at_end() {
    invariant floor == if found.size == 0 { 0 } else { found[found.size - 1] + 1 }
    invariant every positions: List<Size> {
      if is_rising(positions) and bytes == block_bytes(positions, 0) {
        found.size <= positions.size
          and found == positions[..found.size]
          and input.rest == block_bytes(positions[found.size..], floor)
      }
    }

    gap = input.varint_size() catch _ { return none }
    position = try Size.of(floor + gap)
    found.push(position)
    floor = position + 1
  }

  found
}

pub proof fn block_reads_back(positions: [Size]) {
  require is_rising(positions)

  claim decode_block(encode_block(positions)) == positions
}

pub data Block { first: Size, bytes: List<u8> }

// Whether a list of these positions takes this many blocks.
pub spec fn fills(positions: [Size], blocks: Int) -> Bool {
  (blocks - 1) * block_size < positions.size <= blocks * block_size
}

// The positions that go in one of a list's blocks.
pub spec fn part(positions: [Size], number: Int) -> [Size] {
  from = min(max(number, 0) * block_size, positions.size)
  positions[from..min(from + block_size, positions.size)]
}

// Whether these are the first position and the bytes of one of a list's blocks.
pub spec fn is_block(first: Int, bytes: [u8], positions: [Size], number: Int) -> Bool {
  0 <= number * block_size < positions.size
    and first == positions[number * block_size]
    and bytes == block_bytes(part(positions, number), 0)
}

// Builds a list. Each block is encoded as soon as it's full, which keeps a large site in memory at
// two or three bytes a position.
pub type Writer {
  pub readonly count: Size = 0,
  pub readonly added: ProofOnly<List<Size>> = proof_only([]),
  full: List<Block> = [],
  pending: List<Size> = [],
}
  claim is_rising(@pending) and is_rising(@added) and @count == @added.size
  claim @pending.size <= block_size and (@pending.is_empty() == @added.is_empty())
  claim @added.size == @full.size * block_size + @pending.size
    and @pending == @added[@full.size * block_size..]
  claim every number, block in @full { is_block(block.first, block.bytes, @added, number) }

pub fn Writer.new() -> Writer {
  claim result.added.is_empty()

  Writer {}
}

pub fn Writer.add(edit self, position: Size) {
  require @pending.is_empty() or @pending[@pending.size - 1] < position

  claim @added == old @added + [position]

  if @pending.size == block_size {
    @full.push(Block { first: @pending[0], bytes: encode_block(@pending) })
    @pending.clear()
  }

  @pending.push(position)
  @count += 1
  @added = proof_only(@added + [position])
}

pub fn Writer.blocks(self) -> List<Block> {
  // The blocks have every position that was added, and no other.
  claim fills(@added, result.size)
  claim every number, block in result { is_block(block.first, block.bytes, @added, number) }

  first = @pending.first() else return []
  @full + [Block { first, bytes: encode_block(@pending) }]
}
