// What a search has to find, and why looking up pairs of groups finds just that. This is only for
// claims, and none of it runs.
import ./groups { count, first_group, group, pair }

// Whether a plain scan finds the phrase at group `at`: each of its groups is the text's next.
pub spec fn is_match(text: [u8], phrase: [u8], at: Int) -> Bool {
  0 <= at <= count(text) - count(phrase)
    and every n in 0..count(phrase) { group(text, at + n) == group(phrase, n) }
}

// Whether the phrase is at a position, to judge by `pairs`, which has the pair at each position.
pub spec fn is_pair_match(pairs: [Text], phrase: [u8], at: Int) -> Bool {
  if not 0 <= at < pairs.size { return false }
  if count(phrase) == 1 { return first_group(pairs[at]) == phrase }
  every n in 0..count(phrase) - 1 { has_pair(pairs, at + n, pair(phrase, n)) }
}

pub spec fn has_pair(pairs: [Text], at: Int, wanted: [u8]) -> Bool {
  0 <= at < pairs.size and pairs[at] == wanted
}

// Whether the pairs from position `start` on are those of the text. Other pages' may follow.
pub spec fn has_text(pairs: [Text], start: Int, text: [u8]) -> Bool {
  0 <= start <= pairs.size - count(text)
    and every n in 0..count(text) { pairs[start + n] == pair(text, n) }
}

// In a page, the pairs match exactly where a plain scan does, so no match runs into the next page.
pub proof fn pairs_match_as_a_scan(pairs: [Text], start: Int, text: [u8], phrase: [u8], at: Int) {
  require has_text(pairs, start, text), phrase.size > 0, 0 <= at < count(text)

  claim is_pair_match(pairs, phrase, start + at) == is_match(text, phrase, at)

  if count(phrase) == 1 {
    groups.pair_starts_with_its_group(text, at)
  } else if is_pair_match(pairs, phrase, start + at) {
    groups_follow(pairs, start, text, phrase, at, count(phrase) - 1)
  }
}

// If the phrase's pairs match, so do its groups up to number `last`, and they're all in this page.
proof fn groups_follow(pairs: [Text], start: Int, text: [u8], phrase: [u8], at: Int, last: Int) {
  require has_text(pairs, start, text), 0 <= at < count(text), 1 <= last < count(phrase)
  require is_pair_match(pairs, phrase, start + at)

  claim at + last < count(text)
  claim every n in 0..=last { group(text, at + n) == group(phrase, n) }

  if last > 1 { groups_follow(pairs, start, text, phrase, at, last - 1) }
  prove has_pair(pairs, start + at + (last - 1), pair(phrase, last - 1))

  // Equal pairs have equal first groups, and so equal second ones.
  groups.pair_starts_with_its_group(text, at + last - 1)
  groups.pair_starts_with_its_group(phrase, last - 1)
  prove group(text, at + last) == group(phrase, last)

  // The phrase's group isn't empty, so the page hasn't ended yet.
  groups.group_is_there(phrase, last)
  groups.group_is_there(text, at + last)
}
