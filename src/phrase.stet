// Finds a phrase in one segment. A phrase starts at a position exactly when its first pair is
// there, its second pair is at the next, and so on.
part proofs/phrase

import ./groups
import ./plain_scan { has_pair, is_pair_match }
import ./postings { is_rising }
import ./segment as segments { Contents, ListEntry, Segment, Skip }

// One of the phrase's pairs, which is `offset` groups from its start.
data Term { offset: Size, list: ListEntry }

// Returns each position at which the phrase starts, in order. Matches may overlap.
pub fn find(segment: Segment, phrase: Str) -> List<Size> {
  require not phrase.is_empty()

  claim every contents: Contents {
    if succeeds and segment.holds(contents) {
      is_rising(result) and are_matches(result, contents.pairs, phrase)
    }
  }

  // It reads no list but those of the phrase's own pairs.
  claim before Segment.read_skips(_, list) { is_in_phrase(list.pair, phrase) }

  pairs = groups.pairs(phrase)
  if pairs.size == 1 { return find_group(segment, phrase) }

  // The last group is left out, since the pair before covers it and anything may follow it.
  var terms = List<Term>()
  for offset, pair in pairs[..pairs.size - 1] {
    invariant terms.size == offset
    invariant every contents: Contents {
      if segment.holds(contents) { are_in(contents, terms) }
    }

    list = segment.find_list(pair) else return []
    terms.push(Term { offset, list })
  }

  // Only the shortest list is read whole. The others are read where a match is still possible.
  spec in_order = terms
  terms.sort_by(term => term.list.count)
  proof sorted_terms_are_the_phrase(in_order, terms, phrase)
  starts = intersect(segment, terms)
  prove every contents: Contents {
    if segment.holds(contents) { are_matches(starts, contents.pairs, phrase) }
  } by {
    terms_match_as_the_phrase(contents.pairs, terms, phrase, starts)
  }

  starts
}

// Whether these are all the positions at which the phrase starts, and no others.
pub spec fn are_matches(starts: [Size], pairs: [Text], phrase: [u8]) -> Bool {
  every at: Size { starts.has(at) == is_pair_match(pairs, phrase, at) }
}

pub spec fn is_in_phrase(pair: [u8], phrase: [u8]) -> Bool {
  if groups.count(phrase) == 1 { return groups.first_group(pair) == phrase }
  any n in 0..groups.count(phrase) - 1 { pair == groups.pair(phrase, n) }
}

// Returns the positions at which all of the terms match.
fn intersect(segment: Segment, terms: [Term]) -> List<Size> {
  claim if succeeds { is_rising(result) }
  claim every contents: Contents {
    if succeeds and segment.holds(contents) and are_in(contents, terms) {
      every at: Size { result.has(at) == all_match(contents.pairs, terms, at) }
    }
  }

  claim before Segment.read_skips(_, list) {
    any term in terms { term.list == list }
  }

  rarest = terms[0]
  var starts = shift_back(read_whole(segment, rarest.list), rarest.offset)
  for n in 1..terms.size {
    // What's left are the positions at which all the terms so far match.
    invariant every contents: Contents {
      if segment.holds(contents) and are_in(contents, terms) {
        every at: Size { starts.has(at) == all_match(contents.pairs, terms[..n], at) }
      }
    }

    if starts.is_empty() { break }
    starts = narrow(segment, starts, terms[n])
  }

  starts
}

fn shift_back(positions: [Size], offset: Size) -> List<Size> {
  proved require is_rising(positions)

  claim is_rising(result) and every at: Size { result.has(at) == is_listed(positions, at + offset) }

  positions.filter_map(at => Size.of(at - offset))
}

// Returns the starts at which the term matches too.
fn narrow(segment: Segment, starts: [Size], term: Term) -> List<Size> {
  proved require is_rising(starts)

  claim if succeeds { is_rising(result) }
  claim every contents: Contents {
    if succeeds and segment.holds(contents) and contents.dictionary.has(term.list) {
      every at: Size {
        result.has(at)
          == (starts.has(at) and has_pair(contents.pairs, at + term.offset, term.list.pair))
      }
    }
  }

  skips = segment.read_skips(term.list)
  blocks = blocks_needed(skips, starts, term.offset)
  needed = blocks.map(block => skips[block])
  positions = segment.read_blocks(needed)
  prove every contents: Contents {
    if segment.holds(contents) and contents.dictionary.has(term.list) {
      every start in starts {
        is_listed(positions, start + term.offset)
          == has_pair(contents.pairs, start + term.offset, term.list.pair)
      }
    }
  } by {
    prove every start in starts {
      is_listed(positions, start + term.offset)
        == has_pair(contents.pairs, start + term.offset, term.list.pair)
    } by {
      needed_blocks_are_enough(
        contents,
        term.list.pair,
        skips,
        blocks,
        needed,
        positions,
        start + term.offset,
      )
    }
  }

  keep_continued(starts, term.offset, positions)
}

fn find_group(segment: Segment, group: Str) -> List<Size> {
  claim every contents: Contents {
    if succeeds and segment.holds(contents) {
      is_rising(result) and every at: Size {
        result.has(at) == starts_with_group(contents.pairs, at, group)
      }
    }
  }

  claim before Segment.read_skips(_, list) { groups.first_group(list.pair) == group }

  lists = segment.lists_starting(group)
  var starts = List<Size>()
  for n, list in lists {
    invariant every contents: Contents {
      if segment.holds(contents) { are_gathered(starts, contents.pairs, lists[..n]) }
    }

    positions = read_whole(segment, list)
    prove every contents: Contents {
      if segment.holds(contents) {
        are_gathered(starts + positions, contents.pairs, lists[..n + 1])
      }
    } by {
      prove segments.is_sorted(lists) and contents.dictionary.has(list)
      one_more_list(starts, contents.pairs, lists, n, positions)
    }

    starts.append(positions)
  }

  starts.sort_by_int(start => start)
  starts
}

fn read_whole(segment: Segment, list: ListEntry) -> List<Size> {
  claim if succeeds { is_rising(result) }
  claim every contents: Contents {
    if succeeds and segment.holds(contents) and contents.dictionary.has(list) {
      every at: Int {
        is_listed(result, at) == has_pair(contents.pairs, at, list.pair)
      }
    }
  }

  skips = segment.read_skips(list)
  positions = segment.read_blocks(skips)
  prove every contents: Contents {
    if segment.holds(contents) and contents.dictionary.has(list) {
      every at: Int {
        is_listed(positions, at) == has_pair(contents.pairs, at, list.pair)
      }
    }
  } by {
    prove segments.are_of_list(contents, skips, list.pair)
    prove every at: Int {
      is_listed(positions, at) == has_pair(contents.pairs, at, list.pair)
    } by {
      if has_pair(contents.pairs, at, list.pair) {
        block_has_position(contents, list.pair, skips, at)
      }
    }
  }

  positions
}

// Whether this block is the one that would hold the position, if the list has it.
spec fn would_hold(skips: [Skip], block: Int, position: Int) -> Bool {
  0 <= block < skips.size
    and skips[block].first <= position
    and (block == skips.size - 1 or position < skips[block + 1].first)
}

// Returns the numbers of the blocks that could have a position `offset` after one of the starts.
fn blocks_needed(skips: [Skip], starts: [Size], offset: Size) -> List<Size> {
  proved require is_rising(starts)

  claim is_rising(result)
  claim every block in result {
    any start in starts { would_hold(skips, block, start + offset) }
  }

  claim every block in 0..skips.size {
    every start in starts {
      if would_hold(skips, block, start + offset) { result.has(block) }
    }
  }

  var needed = List<Size>()
  for block, skip in skips {
    next = starts.partition_point(start => start + offset < skip.first)
    if next == starts.size { continue }
    if block == skips.size - 1 or starts[next] + offset < skips[block + 1].first {
      needed.push(block)
    }
  }

  needed
}

pub spec fn is_listed(positions: [Size], position: Int) -> Bool {
  any at in positions { at == position }
}

// Returns the starts that have one of the positions `offset` after them.
fn keep_continued(starts: [Size], offset: Size, positions: [Size]) -> List<Size> {
  proved require is_rising(starts), is_rising(positions)

  claim result == starts.filter(start => is_listed(positions, start + offset))
  claim is_rising(result)

  var kept = List<Size>(), next: Size = 0
  for i, start in starts {
    invariant next == 0 or (i > 0 and positions[next - 1] < starts[i - 1] + offset)

    while next < positions.size and positions[next] < start + offset { next += 1 }
    if next < positions.size and positions[next] == start + offset { kept.push(start) }
  }

  kept
}
