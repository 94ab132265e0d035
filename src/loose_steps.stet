// The steps by which a loose search rewrites text, one after another. This is only for claims, and
// none of it runs.
part of loose

pub spec fn rewritten(original: Str) -> [u8] {
  opaque  // The proofs of a search hold whatever the steps are.

  if original.size > Size.max_items() { return [] }  // No text that a program holds is so long.
  folded = original.chars.remaining().map(c => folded_char(c))
  encoded(with_sorted_marks(with_sara_am(with_sara_ae(without_spaces(folded, folded.size)))))
}

// 1. A to Z become a to z, and ๐ to ๙ become 0 to 9.
spec fn folded_char(c: Char) -> Char {
  match c {
    'A'..='Z' => Char(u8(Int(c) - Int('A') + Int('a')))
    '๐'..='๙' => Char(u8(Int(c) - Int('๐') + Int('0')))
    else => c
  }
}

// 2. A space is dropped, unless it's between two digits, is between two letters, or has a mark
// attached. This gives what's left of the first `count` characters.
spec fn without_spaces(chars: [Char], count: Int) -> [Char] {
  if not 0 < count <= chars.size { return [] }
  at = count - 1
  is_kept = chars[at] != ' '
    or is_between(chars, at, '0', '9')
    or is_between(chars, at, 'a', 'z')
    or (at + 1 < chars.size and is_attached(chars[at + 1]))
  if is_kept { without_spaces(chars, at) + [chars[at]] } else { without_spaces(chars, at) }
}

spec fn is_between(chars: [Char], at: Int, low: Char, high: Char) -> Bool {
  0 < at < chars.size - 1 and low <= chars[at - 1] <= high and low <= chars[at + 1] <= high
}

// 3. เ twice becomes แ, pairing from the left.
spec fn with_sara_ae(chars: [Char]) -> [Char] {
  last = chars.last() else return []
  before = with_sara_ae(chars[..chars.size - 1])
  if last == 'เ' and before.last() == 'เ' {
    before[..before.size - 1] + ['แ']
  } else {
    before + [last]
  }
}

// 4. Nikhahit, then any tone marks, then า, become those tone marks and ำ.
spec fn with_sara_am(chars: [Char]) -> [Char] {
  last = chars.last() else return []
  before = with_sara_am(chars[..chars.size - 1])
  if last == 'า' and last_before_tones(before) is some(at) and before[at] == '\u{0e4d}' {
    before[..at] + before[at + 1..] + ['ำ']
  } else {
    before + [last]
  }
}

spec fn last_before_tones(chars: [Char]) -> Int? {
  chars.find_last_where(c => c is not '\u{0e48}'..='\u{0e4b}')
}

// 5. Within a group, the order of the marks doesn't matter, and a repeated one counts once.
spec fn with_sorted_marks(chars: [Char]) -> [Char] {
  decreases chars.size

  if chars.size > Size.max_items() { return [] }
  start = start_of_marks(chars)
  marks = chars[start..].sorted().deduped()
  if start == 0 {
    marks
  } else {
    with_sorted_marks(chars[..start - 1]) + [chars[start - 1]] + marks
  }
}

// The index from which there are only marks.
spec fn start_of_marks(chars: [Char]) -> Int {
  claim 0 <= result <= chars.size

  last = chars.last() else return 0
  if is_attached(last) { start_of_marks(chars[..chars.size - 1]) } else { chars.size }
}

spec fn encoded(chars: [Char]) -> [u8] { chars.flat_map(c => "{c}".bytes) }
