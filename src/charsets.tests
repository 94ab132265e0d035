import ./extract { page, reading_of, text_of }
import ./sample_markup { Part, noindex, source_of }
import ./segment { Page }
import ./tidying { tidy }
import ./tis_620

const water = tis_620.encode("น้ำ")

test "a page may be in TIS-620 if it says so" {
  label = each(
    "<meta charset=tis-620>",
    `<meta http-equiv="Content-Type" content="text/html; charset=windows-874">`,
  )
  expect page(concat([label, water]), :html).text == "น้ำ"
  expect text_of("{label}น้ำ") == "น้ำ"
  expect reading_of(water, each(Format.all)) == :unknown_encoding
  expect reading_of(concat(["<meta charset=utf-8>", water]), :html) == :unknown_encoding
}

test "a page's charset may be named in its body" {
  expect page(concat(["<html><body><meta charset=tis-620>", water]), :html).text == "น้ำ"
}

const long_tag = "<a title=\"{"น้ำ".repeat(400)}\">"

// What may come before the tag that names a page's charset. None of it names a known one. What's
// blank gives the page no text and no noindex tag.
table Filler  | is_blank: Bool | source: Str {
  head        | true           | "<html><head>"
  body        | true           | "<body>"
  paragraph   | true           | "<p>"
  long        | true           | long_tag
  title       | false          | "<title>ข่าว &ndash; ๒๕๗๐</title>"
  keywords    | true           | "<meta name=keywords content=a>"
  description | true           | `<meta name="description" content="&ldquo;ข่าว&rdquo; &#3585; charset=utf-8">`
  tagged      | false          | `<meta name="robots" content="ข่าว&nbsp;noindex">`
  untagged    | true           | `<meta name="robots" content="noindexภ &#3616;none">`
  template    | true           | "<template><meta name=robots content=noindex></template>"
  comment     | true           | "<!-- <meta charset=utf-8> -->"
  script      | true           | "<noscript><style></noscript><script>'</style><meta charset=utf-8>'</script>"
  misspelled  | true           | "<meta charset=tis-602><meta charset=latin1ก>"
  unknown     | true           | "<meta charset=unknown><meta http-equiv=content-type content='charset=X-Unknown'>"
}

type Blank = Filler where it.is_blank

test "a page is read in the charset that it names, wherever it names it" (fillers: List<Blank>) {
  opening = tis_620.encode(fillers.map(filler => filler.source).join(""))
  label = each(
    "<meta charset=tis-620>",
    `<META HTTP-EQUIV="Content-Type" CONTENT="text/html; charset=windows-874">`,
  )
  expect page(concat([opening, water, label, water, "<meta charset=utf-8>"]), :html)
    == Page { title: "", text: "น้ำน้ำ" }
  expect reading_of(concat([opening, water]), :html) == :unknown_encoding
  expect reading_of(concat([opening, label, water]), :plain) == :unknown_encoding
}

table Declaration | source: Str {
  absent          | ""
  bare            | `<?xml version="1.0"?>`
  latin           | `<?xml version="1.0" encoding="iso-8859-1"?>`
  utf8            | "\n<?xml version='1.0' encoding='utf-8'?>"
  thai            | `<?xml version="1.0" encoding="tis-620"?>`
}

table ThaiLabel | source: Str {
  short         | "<meta charset=tis-620>"
  slash         | "<meta charset=TIS-620/>"
  long          | `<META HTTP-EQUIV="Content-Type" CONTENT="text/html; charset=windows-874">`
  quoted        | `<meta http-equiv=content-type content='text/html; charset="tis-620"'>`
  described     | `<meta content="&ldquo;ข่าว&rdquo; >" ข่าว=ก charset="tis-620">`
  tagged        | "<meta charset=tis-620 name=robots content=noindex>"
  template      | "<template><meta charset=tis-620 name=robots content=noindex></template>"
  noscript      | "<noscript><meta charset=tis-620><iframe></noscript>"
}

type Stretch = filler(Filler) | part(Part)

fn markup_of(stretches: [Stretch]) -> Text {
  stretches
    .map(stretch => match stretch {
      :filler(filler) => copy filler.source
      :part(part) => source_of([part])
    })
    .join("")
}

// The words that are added keep the page from being valid UTF-8 by chance.
fn expect_same_as_in_utf8(opening: Str) {
  source = "{opening}<p>น้ำท่วม"
  contents = tis_620.encode(source)
  expect decode(contents, :html) == source
  expect reading_of(contents, :html) == reading_of(source.bytes, :html)
}

test "a page in TIS-620 that names its charset is read as the same page in UTF-8 is" (
  declaration: Declaration,
  before: List<Stretch>,
  label: ThaiLabel,
  after: List<Stretch>,
) {
  expect_same_as_in_utf8("{declaration.source}{markup_of(before)}{label.source}{markup_of(after)}")
  expect_same_as_in_utf8("{Declaration.thai.source}{markup_of(before)}")
}

test "the first tag that names a known charset wins, in the head or the body" {
  declaration = each(Declaration.all)
  label = each(ThaiLabel.all)
  for filler in Filler.all {
    for place in ["<head>", "<body>"] {
      expect_same_as_in_utf8(
        "{declaration.source}{filler.source}{place}{label.source}<meta charset=iso-8859-1>"
      )
    }
  }
}

test "an XML declaration serves just if no tag names a known charset" {
  opening = "{Declaration.thai.source}{each("", "<body>")}{each(Filler.all).source}"
  expect_same_as_in_utf8(opening)
  expect decode(tis_620.encode("{opening}<meta charset=iso-8859-1>น้ำ"), :html) is some(source)
    and source.ends_with(">¹éÓ")
  expect reading_of(tis_620.encode("{opening}<meta charset=utf-8>น้ำ"), :html) == :unknown_encoding
}

test "a byte order mark, or a declaration in UTF-16, wins over a tag" {
  rest = tis_620.encode("{each("<head>", "<body>")}<meta charset=tis-620>น้ำท")
  expect reading_of(concat(["\u{feff}", rest]), :html) == :unknown_encoding
  signature = each("\u{feff}", `<?xml version="1.0"?>`)
  start = utf16("{signature}ก".char_list().map(c => u16(Int(c))), each(ByteOrder.all))
  expect page(start + rest, :html).text.starts_with("ก")
}

test "a charset still serves if a title that's left open has swallowed its tag" {
  expect_same_as_in_utf8("{each(Declaration.all).source}<title/><meta charset=tis-620><body>")
}

test "a plain file may be in UTF-16 if it has a byte order mark" {
  expect page([0xff, 0xfe, 0x01, 0x0e], :plain).text == "ก"
}

type Thai = u16 where 0x0e01 <= it <= 0x0e5b
type Ascii = u8 where it < 0x80
type ByteOrder = little | big

test "Thai in UTF-16 is read rightly or left out, and never lost" (
  before: List<Ascii>,
  thai: List<Thai>,
  after: List<Ascii>,
  order: ByteOrder,
  format: Format,
) {
  units = before.map(c => u16(c)) + [0x0e01] + thai.map(c => u16(c)) + after.map(c => u16(c))
  text = units.map(unit => "{Char.of(u32(unit)) else panic("it's no surrogate")}").join("")
  expect page(utf16([0xfeff] + units, order), format) == page(text.bytes, format)
  expect reading_of(utf16(units, order), format) == :unknown_encoding
}

fn utf16(units: [u16], order: ByteOrder) -> List<u8> {
  units.flat_map(unit => concat([if order is :little { unit.le_bytes() } else { unit.be_bytes() }]))
}

test "any other file that's valid UTF-8 is read as that" (ascii: List<Ascii>, other: Text) {
  text = ascii.map(c => "{Char(c)}").join("")
  for source in [text.replace("\u{e}", ""), "{text}\u{e}\u{80}{other}", "{other}ก\u{e}{text}"] {
    expect page(source.bytes, :plain).text == tidy(source)
  }
}

test "a script after a drawing that's left open doesn't name the page's charset" {
  opening = `<body><div><svg></div><script>s="<meta charset=utf-8>"</script><meta charset=tis-620>`
  expect page(concat([opening, water]), :html).text == "น้ำ"
}

test "a noindex tag is found in any encoding that can be read" {
  expect reading_of(concat([noindex, water, "<meta charset=tis-620>"]), :html) == :tagged
  expect reading_of(utf16([0xfeff] + noindex.bytes.map(c => u16(c)), :big), :html) == :tagged
  expect reading_of(concat([noindex, water]), :html) == :unknown_encoding
}
