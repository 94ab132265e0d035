// Rewrites text so that all the spellings that a loose search forgives become the same. An index
// has lists of the rewritten text, so a change to the steps needs a new `folder.signature`.
part loose_steps

import ./groups { Span, is_attached }

const nikhahit = '\u{0e4d}'  // the circle of sara am
const sara_am = '\u{0e33}'

// Whether a search compares text as it was typed, or as it's rewritten.
pub type Spelling = exact | loose

pub spec fn spelled(text: Str, spelling: Spelling) -> [u8] {
  match spelling {
    :exact => text.bytes
    :loose => rewritten(text)
  }
}

// `sources` has, for each group of the rewritten text, the original's groups that it was made from.
pub data Rewritten { text: Text, sources: List<Span> }

pub fn rewrite(original: Str) -> Rewritten {
  claim result.text == rewritten(original)

  (chars, sources) = respell(original.char_list().map(fold))
  Rewritten { text: sort_marks(chars), sources }
}

// Returns the original's groups that each run of rewritten groups came from, or none if a run isn't
// inside the text.
pub fn Rewritten.sources_of(self, runs: [Span]) -> List<Span>? {
  if runs.any(run => run.end > @sources.size) { return none }
  runs.map(run => Span { start: @sources[run.start].start, end: @sources[run.end - 1].end })
}

fn fold(c: Char) -> Char {
  claim result == folded_char(c)

  if c is '๐'..='๙' { Char(u8(Int(c) - 0x0e50 + 0x30)) } else { c.lower_ascii() }
}

// Drops spaces, and joins the vowels that were typed in two parts. Also returns the sources.
fn respell(typed: [Char]) -> (List<Char>, List<Span>) {
  claim result.0 == with_sara_am(with_sara_ae(without_spaces(typed, typed.size)))

  var chars = List<Char>(), sources = List<Span>(), groups_read: Size = 0
  for at, c in typed {
    invariant chars == with_sara_am(with_sara_ae(without_spaces(typed, at)))

    if at == 0 or not is_attached(c) { groups_read += 1 }
    if c == ' ' and not keeps_space(typed, at) { continue }

    if c == 'เ' and chars.last() == 'เ' {
      chars[chars.size - 1] = 'แ'
    } else if c == 'า' and find_nikhahit(chars) is some(circle) {
      _ = chars.remove(circle)
      chars.push(sara_am)
    } else {
      if chars.is_empty() or not is_attached(c) {
        sources.push(Span { start: groups_read - 1, end: groups_read })
      }

      chars.push(c)
    }

    sources[sources.size - 1].end = groups_read
  }

  (chars, sources)
}

fn keeps_space(chars: [Char], at: Size) -> Bool {
  after = chars.get(at + 1) else return false
  if is_attached(after) { return true }
  before = chars.get(at - 1) else return false
  (before.is_digit() and after.is_digit()) or (before is 'a'..='z' and after is 'a'..='z')
}

// Returns the index of a nikhahit that has nothing after it but tone marks.
fn find_nikhahit(chars: [Char]) -> Int? {
  at = try chars.find_last_where(c => c is not '\u{0e48}'..='\u{0e4b}')
  if chars[at] == nikhahit { at } else { none }
}

// Returns the text with each group's marks in one order, and none of them twice.
fn sort_marks(chars: [Char]) -> Text {
  claim result == encoded(with_sorted_marks(chars))

  var text = "", marks = List<Char>()
  for at, c in chars {
    invariant marks == chars[start_of_marks(chars[..at])..at]
    invariant text + encoded(marks.sorted().deduped()) == encoded(with_sorted_marks(chars[..at]))

    if is_attached(c) {
      marks.push(c)
    } else {
      move_marks(edit marks, edit text)
      text.push_char(c)
    }
  }

  move_marks(edit marks, edit text)
  text
}

fn move_marks(edit marks: List<Char>, edit text: Text) {
  claim marks.is_empty() and text == old text + encoded((old marks).sorted().deduped())

  marks.sort()
  marks.dedup()
  for mark in marks { text.push_char(mark) }
  marks.clear()
}
