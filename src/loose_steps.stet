// The steps by which a loose search rewrites text, one after another. This is only for claims, and
// none of it runs.
part of loose

pub spec fn rewritten(original: Str) -> [u8] {
  opaque  // The proofs of a search hold whatever the steps are.

  if original.size > Size.max_items() { return [] }  // No text that a program holds is so long.
  encoded(after_steps(original.chars.remaining()))
}

spec fn after_steps(chars: [Char]) -> [Char] {
  folded = chars.map(c => folded_char(c))
  with_sorted_marks(with_sara_am(with_sara_ae(without_spaces(folded, folded.size))))
}

// No Thai consonant, tone mark or other character that the steps don't name is lost or made up, so
// ปา is never ป่า.
pub proof fn other_characters_stay(chars: [Char], c: Char) {
  require chars.size <= Size.max_items(), is_other(c)

  claim after_steps(chars).has(c) == chars.has(c)
}

spec fn is_other(c: Char) -> Bool {
  c is not ' ' | 'A'..='Z' | 'a'..='z' | '0'..='9' | '๐'..='๙' | 'เ' | 'แ' | '\u{0e4d}' | 'า' | 'ำ'
}

spec fn keeps_others(before: [Char], after: [Char]) -> Bool {
  after.size <= before.size and every c: Char {
    if is_other(c) { after.has(c) == before.has(c) }
  }
}

// 1. A to Z become a to z, and ๐ to ๙ become 0 to 9.
spec fn folded_char(c: Char) -> Char {
  match c {
    'A'..='Z' => Char(u8(Int(c) - Int('A') + Int('a')))
    '๐'..='๙' => Char(u8(Int(c) - Int('๐') + Int('0')))
    else => c
  }
}

// 2. A space is dropped, unless it's between two digits, is between two letters, or has a mark
// attached. This gives what's left of the first `count` characters.
spec fn without_spaces(chars: [Char], count: Int) -> [Char] {
  claim if 0 <= count <= chars.size { keeps_others(chars[..count], result) }

  if not 0 < count <= chars.size { return [] }
  at = count - 1
  is_kept = chars[at] != ' '
    or is_between(chars, at, '0', '9')
    or is_between(chars, at, 'a', 'z')
    or (at + 1 < chars.size and is_attached(chars[at + 1]))
  if is_kept { without_spaces(chars, at) + [chars[at]] } else { without_spaces(chars, at) }
}

spec fn is_between(chars: [Char], at: Int, low: Char, high: Char) -> Bool {
  0 < at < chars.size - 1 and low <= chars[at - 1] <= high and low <= chars[at + 1] <= high
}

// 3. เ twice becomes แ, pairing from the left.
spec fn with_sara_ae(chars: [Char]) -> [Char] {
  claim keeps_others(chars, result)

  last = chars.last() else return []
  before = with_sara_ae(chars[..chars.size - 1])
  if last == 'เ' and before.last() == 'เ' {
    before[..before.size - 1] + ['แ']
  } else {
    before + [last]
  }
}

// 4. Nikhahit, then any tone marks, then า, become those tone marks and ำ.
spec fn with_sara_am(chars: [Char]) -> [Char] {
  claim keeps_others(chars, result)

  last = chars.last() else return []
  before = with_sara_am(chars[..chars.size - 1])
  if last == 'า' and last_before_tones(before) is some(at) and before[at] == '\u{0e4d}' {
    before[..at] + before[at + 1..] + ['ำ']
  } else {
    before + [last]
  }
}

spec fn last_before_tones(chars: [Char]) -> Int? {
  chars.find_last_where(c => c is not '\u{0e48}'..='\u{0e4b}')
}

// 5. Within a group, the order of the marks doesn't matter, and a repeated one counts once.
spec fn with_sorted_marks(chars: [Char]) -> [Char] {
  decreases chars.size

  claim if chars.size <= Size.max_items() { keeps_others(chars, result) }

  if chars.size > Size.max_items() { return [] }
  start = start_of_marks(chars)
  marks = chars[start..].sorted().deduped()
  if start == 0 {
    marks
  } else {
    with_sorted_marks(chars[..start - 1]) + [chars[start - 1]] + marks
  }
}

// The index from which there are only marks.
spec fn start_of_marks(chars: [Char]) -> Int {
  claim 0 <= result <= chars.size

  last = chars.last() else return 0
  if is_attached(last) { start_of_marks(chars[..chars.size - 1]) } else { chars.size }
}

spec fn encoded(chars: [Char]) -> [u8] { chars.flat_map(c => "{c}".bytes) }
