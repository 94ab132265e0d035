// Why the lists that a search reads give all of a phrase's matches, and no others.
part of phrase

spec fn are_in(contents: Contents, terms: [Term]) -> Bool {
  every term in terms { contents.dictionary.has(term.list) }
}

spec fn all_match(pairs: [Text], terms: [Term], at: Int) -> Bool {
  every term in terms { has_pair(pairs, at + term.offset, term.list.pair) }
}

// Whether the terms are the phrase's pairs, in any order.
spec fn are_terms_of(terms: [Term], phrase: [u8]) -> Bool {
  (every term in terms {
    term.offset < groups.count(phrase) - 1 and term.list.pair == groups.pair(phrase, term.offset)
  })
    and every n in 0..groups.count(phrase) - 1 {
      any term in terms { term.offset == n }
    }
}

proof fn sorted_terms_are_the_phrase(in_order: [Term], terms: [Term], phrase: [u8]) {
  require in_order.size == groups.count(phrase) - 1, is_permutation(terms, in_order)
  require every n, term in in_order {
    term.offset == n and term.list.pair == groups.pair(phrase, n)
  }

  claim are_terms_of(terms, phrase)
}

proof fn terms_match_as_the_phrase(pairs: [Text], terms: [Term], phrase: [u8], starts: [Size]) {
  require groups.count(phrase) > 1, are_terms_of(terms, phrase)
  require every at: Size { starts.has(at) == all_match(pairs, terms, at) }

  claim are_matches(starts, pairs, phrase)
}

// The number of the block in which a list has this position.
spec fn block_of(positions: [Size], at: Int) -> Int {
  (positions.find_where(position => position == at) else 0) / postings.block_size
}

proof fn block_has_position(contents: Contents, pair: [u8], skips: [Skip], at: Int) {
  require segments.are_skips(contents.file, skips, segments.positions_of(contents.pairs, pair))
  require has_pair(contents.pairs, at, pair), contents.pairs.size <= 1 << 56

  spec positions = segments.positions_of(contents.pairs, pair)
  spec n = block_of(positions, at)
  claim would_hold(skips, n, at) and is_listed(postings.part(positions, n), at)
  claim segments.is_skip(contents.file, skips[n], positions, n)
}

spec fn are_chosen(skips: [Skip], blocks: [Size], chosen: [Skip]) -> Bool {
  chosen.size == blocks.size and every i, block in blocks { skips.get(block) == chosen[i] }
}

proof fn needed_blocks_are_enough(
  contents: Contents,
  pair: [u8],
  skips: [Skip],
  blocks: [Size],
  chosen: [Skip],
  found: [Size],
  at: Int,
) {
  require segments.are_skips(contents.file, skips, segments.positions_of(contents.pairs, pair))
  require contents.pairs.size <= 1 << 56, are_chosen(skips, blocks, chosen)
  require segments.are_blocks_read(contents, chosen, pair, found)
  require every block in 0..skips.size {
    if would_hold(skips, block, at) { blocks.has(block) }
  }

  claim is_listed(found, at) == has_pair(contents.pairs, at, pair)

  if has_pair(contents.pairs, at, pair) { block_has_position(contents, pair, skips, at) }
}

spec fn starts_with_group(pairs: [Text], at: Int, group: [u8]) -> Bool {
  0 <= at < pairs.size and groups.first_group(pairs[at]) == group
}

// Whether `starts` has each position of these lists once.
spec fn are_gathered(starts: [Size], pairs: [Text], lists: [ListEntry]) -> Bool {
  starts.all_distinct(at => at) and every at: Size {
    starts.has(at) == (at < pairs.size and segments.has_list(lists, pairs[at]))
  }
}

proof fn one_more_list(
  starts: [Size],
  pairs: [Text],
  lists: [ListEntry],
  n: Int,
  positions: [Size],
) {
  require 0 <= n < lists.size, segments.is_sorted(lists), are_gathered(starts, pairs, lists[..n])
  require is_rising(positions),
    every at: Int {
      is_listed(positions, at) == has_pair(pairs, at, lists[n].pair)
    }

  claim are_gathered(starts + positions, pairs, lists[..n + 1])
}
