// Finds a phrase in one segment. A phrase starts at a position exactly when its first pair is
// there, its second pair is at the next, and so on.
import ./groups
import ./postings { is_rising }
import ./segment { ListEntry, Segment, Skip }

// One of the phrase's pairs, which is `offset` groups from its start.
data Term { offset: Size, list: ListEntry }

// Returns each position at which the phrase starts, in order. Matches may overlap.
pub fn find(segment: Segment, phrase: Str) -> List<Size> {
  require not phrase.is_empty()

  pairs = groups.pairs(phrase)
  if pairs.size == 1 { return find_group(segment, phrase) }

  // The last group is left out, since the pair before covers it and anything may follow it.
  var terms = List<Term>()
  for offset, pair in pairs[..pairs.size - 1] {
    list = segment.find_list(pair) else return []
    terms.push(Term { offset, list })
  }

  // Only the shortest list is read whole. The others are read where a match is still possible.
  terms.sort_by(term => term.list.count)
  rarest = terms[0]
  var starts = read_whole(segment, rarest.list).filter_map(at => Size.of(at - rarest.offset))
  for term in terms[1..] {
    if starts.is_empty() { break }
    skips = segment.read_skips(term.list)
    needed = blocks_needed(skips, starts, term.offset).map(block => skips[block])
    starts = keep_continued(starts, term.offset, segment.read_blocks(needed))
  }

  starts
}

fn find_group(segment: Segment, group: Str) -> List<Size> {
  var starts = segment.lists_starting(group).flat_map(list => read_whole(segment, list))
  starts.sort_by_int(start => start)
  starts
}

fn read_whole(segment: Segment, list: ListEntry) -> List<Size> {
  segment.read_blocks(segment.read_skips(list))
}

// Whether this block is the one that would hold the position, if the list has it.
spec fn would_hold(skips: [Skip], block: Int, position: Int) -> Bool {
  0 <= block < skips.size
    and skips[block].first <= position
    and (block == skips.size - 1 or position < skips[block + 1].first)
}

// Returns the numbers of the blocks that could have a position `offset` after one of the starts.
fn blocks_needed(skips: [Skip], starts: [Size], offset: Size) -> List<Size> {
  proved require is_rising(starts)

  claim is_rising(result)
  claim every block in result {
    any start in starts { would_hold(skips, block, start + offset) }
  }

  claim every block in 0..skips.size {
    every start in starts {
      if would_hold(skips, block, start + offset) { result.has(block) }
    }
  }

  var needed = List<Size>()
  for block, skip in skips {
    next = starts.partition_point(start => start + offset < skip.first)
    if next == starts.size { continue }
    if block == skips.size - 1 or starts[next] + offset < skips[block + 1].first {
      needed.push(block)
    }
  }

  needed
}

spec fn is_listed(positions: [Size], position: Int) -> Bool {
  any at in positions { at == position }
}

// Returns the starts that have one of the positions `offset` after them.
fn keep_continued(starts: [Size], offset: Size, positions: [Size]) -> List<Size> {
  proved require is_rising(starts), is_rising(positions)

  claim result == starts.filter(start => is_listed(positions, start + offset))
  claim is_rising(result)

  var kept = List<Size>(), next: Size = 0
  for i, start in starts {
    invariant next == 0 or (i > 0 and positions[next - 1] < starts[i - 1] + offset)

    while next < positions.size and positions[next] < start + offset { next += 1 }
    if next < positions.size and positions[next] == start + offset { kept.push(start) }
  }

  kept
}
