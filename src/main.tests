// Helpers that run the real main on a simulated machine, and tests of the command line as a whole.
// Each rule's tests of this kind are in commands/.
import codec
import server/scenarios { CommandResult, read_file_bytes, run_command, write_file }
import ./tis_620

// Runs a test's commands on a machine that has these files, each a path and its text.
pub fn with_site(files: [(Str, Str)], scene: fn()) {
  scenarios.run(main, autostart: false, files: files.map(x => (x.0, x.1.bytes)), scene)
}

// Runs them on a machine that has a small site, and its index in ix.
pub fn with_index(scene: fn()) {
  files = [
    ("site/index.html", "<title>กรมน้ำ</title><p>ประหยัด<b>น้ำ</b>วันนี้"),
    ("site/news/rain.txt", "ฝนตกน้ำท่วม"),
    ("site/forest.htm", "ป่าไม้"),
  ]

  with_site(files, () => {
    expect run_command("build ix site") == CommandResult { stdout: "indexed 3 pages\n" }
    scene()
  })
}

// Returns the names of the pages that a search of ix prints.
pub fn found(phrase: Str) -> List<Text> {
  outcome = run_command("search ix '{phrase}'")
  expect outcome.stderr == ""
  expect outcome.exit_code == if outcome.stdout.is_empty() { 1 } else { 0 }
  outcome.stdout.lines().filter(line => not line.starts_with(" ")).map(line => copy line.cut(' ').0)
}

pub fn refusal(message: Str) -> CommandResult {
  CommandResult { exit_code: 2, stderr: "thaisearch: {message}\n" }
}

// What a build or an update gives if it leaves out one page for its encoding.
pub fn left_out(name: Str, stdout: Str) -> CommandResult {
  CommandResult {
    exit_code: 3,
    stdout,
    stderr: "thaisearch: left out {name}: it isn't UTF-8, or valid in a charset that it names\n",
  }
}

// Damages the stored text of the page that has these words, so that a search fails if it reads it.
pub fn spoil_page(words: Str) {
  var saved = read_file_bytes("ix/000001.segment") else panic("there's no segment")
  at = saved.find_bytes(words) else panic("no page has {words}")
  saved[at] ^= 1
  write_file("ix/000001.segment", saved)
}

// Leaves ix with a main file and two extra ones, which replace one page and withdraw another.
pub fn add_extras() {
  write_file("site/forest.htm", "ป่าต้นน้ำ")
  expect run_command("update ix site").exit_code == 0
  expect run_command("withdraw ix index.html").exit_code == 0
}

pub const noindex = `<meta name="robots" content="noindex">`

pub const late_charset = `<body><meta charset="tis-620">`

// This is น้ำท่วม, with no byte order mark.
pub const flood_in_utf16 = "\u{19}\u{e}I\u{e}3\u{e}\u{17}\u{e}H\u{e}'\u{e}!\u{e}"

test "mistakes on the command line are refused, and change nothing" with scenarios {
  with_index(() => {
    expect run_command("search ix ' '") == refusal("the phrase is empty")
    expect run_command("search site น้ำ") == refusal("there's no index in site; make one with build")
    expect run_command("build ix typo") == refusal("typo: no such file or folder")
    expect run_command("update ix typo") == refusal("typo: no such file or folder")
    expect run_command("update typo site")
      == refusal("there's no index in typo; make one with build")
    expect run_command("search ix").exit_code == 2
    expect found("ป่าไม้") == ["forest.htm"]
  })
}

// The program wrote these before it had a loose search. It built a.txt and b.txt, added c.txt in
// an update, and then withdrew b.txt.
const old_index: List<(Text, Text)> = [
  (
    "ix/000001.segment",
    "gmwt2PNATOC4meC5jeC5ieC4soJsLdjzQEnguJnguYnguLMCgZAaoQJuVsCQg4erAsf8+humI0azGCMBAgCBkBqh"
      + "Am5WwJCDh6sCx/z6G1FTfVIYPQEAAYGQGqECblbAkIOHqwLH/PobUtAWoBhXAQGBW2WjA04I9SZF5IOHqwLH/Pob"
      + "ATEsRRgkGBlJ4LiZ4LmJ4LizAYOHqwLH/Pobzy7E0Bg+GBlM4LiZ4LmN4LmJ4LiyAYOHqwLH/PobgWyOhxhYGBlD"
      + "4LiyAYMvPsy1Vt6iA98w9GEre0VhLnR4dACDh6sCx/z6G4nog9oAE0ViLnR4dAKDh6sCx/z6G/d+C4cTEGChAtY4"
      + "EfBJ4LiZ4LmJ4Lizg4erAsf8+huw4ghkGHEYWQ==",
  ),
  (
    "ix/000002.segment",
    "gmwt2PNAT+C4meC5ieC4s+C4oeC4sgCBkBqhAm5WwJCDh6sCx/z6G1FTfVIWAQABgZAaoQJuVsCQg4erAsf8+htS"
      + "0BagGC8BAQKBkBqhAm5WwJCDh6sCx/z6G6YjRrMYSQECgVtlowNOCPUmReSDh6sCx/z6G7YdHccXGBhM4LiZ4LmJ"
      + "4Liz4LihAYOHqwLH/PobA1Rc6RgwGBlG4Lih4LiyAYOHqwLH/PobBCYzFBhKGBlD4LiyAYMvPsy1Vt6hA98w9GEr"
      + "e0VjLnR4dACDh6sCx/z6G24EyxQAFmChAtY4EfBM4LiZ4LmJ4Liz4Lihg4erAsf8+htoVi5CGGMYVQ==",
  ),
  ("ix/000003.segment", "gy8+zLVW3mBhRWIudHh0YA=="),
  (
    "ix/manifest",
    "dGhhaXNlYXJjaCBpbmRleCAxCjyvkTqClmF3fmFFYi50eHSjArgudmuDh6sCx/z6G4L2j40YyhhaAYOHqwLH/Pob"
      + "jm3keBi4GEgCg4erAsf8+htT4ZN5ABAD",
  ),
]

fn write_index(files: [(Text, Text)]) {
  for (path, saved) in files {
    write_file(path, codec.from_base64(saved) else panic("that isn't base64"))
  }
}

fn with_old_index(scene: fn()) {
  files = [("site/a.txt", "นํ้า"), ("site/b.txt", "น้ำ"), ("site/c.txt", "น้ำมา")]
  with_site(files, () => {
    write_index(old_index)
    scene()
  })
}

test "an older index serves every command, and refuses a loose search until it's all rewritten"
    with scenarios {
  with_old_index(() => {
    refused = refusal("ix/000001.segment is too old for --loose; build the index again")
    expect run_command("status ix").stdout == "2 pages in 3 files\nwithdrawn: b.txt\n"
    expect run_command("search ix น้ำ") == CommandResult { stdout: "c.txt (1 match)\n  [น้ำ]มา\n" }
    expect run_command("search --loose ix น้ำ") == refused

    write_file("site/d.txt", "นำ้")
    for (command, message) in [
      ("update ix site", "indexed 1 page\n"),
      ("withdraw ix c.txt", "withdrew 1 page\n"),
      ("restore ix c.txt", "restored 1 page, for the next update to index\n"),
      ("merge ix --extras", "merged 4 files into one\n"),
    ] {
      expect run_command(command) == CommandResult { stdout: message }
      expect found("นํ้า") == ["a.txt"] and found("นำ้") == ["d.txt"]
      expect run_command("search --loose ix น้ำ") == refused
    }

    expect run_command("update ix site").stdout == "indexed 1 page\n"
    expect run_command(each("merge ix", "build ix site")).exit_code == 0
    expect run_command("search --loose ix น้ำ") == CommandResult {
      stdout: "a.txt (1 match)\n  [นํ้า]\nc.txt (1 match)\n  [น้ำ]มา\nd.txt (1 match)\n  [นำ้]\n",
    }
  })
}

// The program built this of a.html and b.txt before it heeded a noindex tag, which a.html had.
const index_with_tagged_page: List<(Text, Text)> = [
  (
    "ix/000001.segment",
    "gmwt2PNAQ+C4gYJsLdjzQEPguIEAAIGQGqECblbAkIOHqwLH/Pob0ndh8RQCAIFbZaEDTgj1JkXkg4erAsf8+hsL"
      + "PViLFhgYQ+C4gQIAAIGQGqECblbAkIOHqwLH/Pob0ndh8RhNAgCBW2WhA04I9SZF5IOHqwLH/Pob2RiY6hhPGBlD"
      + "4LiBAoJ8tFbeQgABoQLWOBHwQ+C4gYOHqwLH/PobYIljAxhoGCCELz6xUsy1Vt6iA98w9GEre0ZhLmh0bWwAg4er"
      + "Asf8+hsChsFLAApFYi50eHQBg4erAsf8+hsChsFLCgqDh6sCx/z6G33YD2sYiBgiYKEC1jgR8EPguIGDh6sCx/z6"
      + "Gw5jmS8YLhgf",
  ),
  ("ix/manifest", "dGhhaXNlYXJjaCBpbmRleCAxCtpPxIyClmF3fmChArgudmuDh6sCx/z6Gy+YWukYqhhnAQ=="),
]

test "an older index loses its tagged pages at the next update" with scenarios {
  files = [("site/a.html", "<meta name=robots content=none>ก"), ("site/b.txt", "ก")]
  with_site(files, () => {
    write_index(index_with_tagged_page)
    expect found("ก") == ["a.html", "b.txt"]
    expect run_command("update ix site")
      == CommandResult { stdout: "indexed 0 pages, and removed 1\n" }
    expect found("ก") == ["b.txt"]
    expect run_command("search --loose ix ก").stdout == "b.txt (1 match)\n  [ก]\n"
    expect run_command("status ix").stdout == "1 page in 2 files\nwithdrawn: a.html (noindex)\n"
  })
}

// An older program built this of the next test's pages, and misread every one.
const misread_index: List<(Text, Text)> = [
  (
    "ix/000001.segment",
    "gmwt2PNAQIJsLdjzQEPguIGCbC3Y80BD4LiBgmwt2PNAQsKhAoGQGqECblbAkIOHqwLH/PobpiNGsxgkAQIAAIGQ"
      + "GqECblbAkIOHqwLH/Pob0ndh8Rg+AgCBW2WiA04I9SZF5IOHqwLH/PobaFXcMRglGBlCwqEBg4erAsf8+hvt3jVW"
      + "GEAYGUPguIECAoGQGqECblbAkIOHqwLH/PobpiNGsxiNAQIAAIGQGqECblbAkIOHqwLH/Pob0ndh8RinAgCBW2Wi"
      + "A04I9SZF5IOHqwLH/PobhHWvxhiOGBlCwqEBg4erAsf8+hufeKAwGKkYGUPguIECgny0Vt5EAAABAqEC1jgR8ELC"
      + "oYOHqwLH/PobmSBN0BjCGDSELz6xUsy1Vt6kA98w9GEre0ZhLmh0bWwAg4erAsf8+hsRHg6uAAdGYi5odG1sAIOH"
      + "qwLH/PobAobBSwcKRmMuaHRtbAGDh6sCx/z6GwKGwUsRCkZlLmh0bWwCg4erAsf8+hvZoP5dGBsJg4erAsf8+hsb"
      + "hyo2GPYYI2ChAtY4EfBCwqGDh6sCx/z6G2uL4L4YWRg0",
  ),
  (
    "ix/manifest",
    "dGhhaXNlYXJjaCBpbmRleCAxCqDDSjqDETCWYXd+YkZkLmh0bWxGZi5odG1sYKECuC52a4OHqwLH/PobO+OE+RkZ"
      + "ARiUAQ==",
  ),
]

test "an update puts right the pages that an older program misread" with scenarios {
  files = [
    ("site/a.html", "{late_charset}<noscript><iframe/></noscript>ก"),
    ("site/b.html", "{late_charset}ก<noscript><iframe/></noscript><meta name=robots content=none>"),
    ("site/c.html", "{late_charset}<meta name=robots content='noindex;nofollow'>ก"),
    ("site/d.html", "{late_charset}<meta name=robots content='max-image-preview: none'>ก"),
    ("site/e.html", "<?xml version='1.0' encoding='iso-8859-1'?>{late_charset}ก"),
    ("site/f.html", "{late_charset}<template>{noindex}</template>ก"),
    ("site/g.html", "<meta name=description content='&rdquo;'>{late_charset}ก"),
  ]

  with_site([], () => {
    for (path, source) in files { write_file(path, tis_620.encode(source)) }
    write_index(misread_index)
    expect found("ก") == ["b.html", "c.html"] and found("¡") == ["e.html"]
    expect run_command("status ix").stdout
      == "4 pages in 1 file\nwithdrawn: d.html (noindex)\nwithdrawn: f.html (noindex)\n"

    expect run_command("update ix site")
      == CommandResult { stdout: "indexed 5 pages, and removed 2\n" }
    expect found("ก") == ["a.html", "d.html", "e.html", "f.html", "g.html"]
    expect found("¡").is_empty()
    expect run_command("status ix").stdout
      == "5 pages in 2 files\nwithdrawn: b.html (noindex)\nwithdrawn: c.html (noindex)\n"
  })
}

// The program wrote these in the format that it still has. It built the next test's pages, and then
// withdrew b.txt.
const current_index: List<(Text, Text)> = [
  (
    "ix/000001.segment",
    "gmwt2PNM4LiZ4LmN4LmJ4LiyTuC4meC5jeC5ieC4siBBgmwt2PNAQ+C4gQKBkBqhAm5WwJCDh6sCx/z6G6YjRrMY"
      + "KwECA4GQGqECblbAkIOHqwLH/PobpaAtQRhFAQMEgZAaoQJuVsCQg4erAsf8+htOxOeVGF8BBACBkBqhAm5WwJCD"
      + "h6sCx/z6G1FTfVIYeQEAAYGQGqECblbAkIOHqwLH/PobUtAWoBiTAQGBW2WlA04I9SZF5IOHqwLH/PobxA99fRgs"
      + "GBlCIEEBg4erAsf8+huQ6em0GEYYGUFBAYOHqwLH/PobI1LfoBhgGBlD4LiBAYOHqwLH/PobDAp/iRh6GBlM4LiZ"
      + "4LmN4LmJ4LiyAYOHqwLH/PobAT8SVRiUGBlE4LiyIAEBgZAaoQJuVsCQg4erAsf8+htS0BagGSgBAQECgZAaoQJu"
      + "VsCQg4erAsf8+humI0azGUMBAQIAgZAaoQJuVsCQg4erAsf8+htRU31SGV4BAQCBW2WjA04I9SZF5IOHqwLH/Pob"
      + "lKi+khkpARgaQWEBg4erAsf8+hvNAB0xGUQBGBpD4LiBAYOHqwLH/PobEbgh+hlfARgaSuC4meC4s+C5iWEBgny0"
      + "Vt5CAAKhAtY4EfBBYYOHqwLH/PobF2G3BRl5ARhShC8+sVLMtVbeogPfMPRhK3tGYS5odG1sAIOHqwLH/Pob1U7v"
      + "cQAYIUViLnR4dASDh6sCx/z6GwKGwUsYIQqDh6sCx/z6GwxssAgZywEYIWChAtY4EfBCIEGDh6sCx/z6G9PpWfkY"
      + "rRh7",
  ),
  ("ix/000002.segment", "gny0Vt5AYIQvPrFSzLVW3mCDh6sCx/z6G107YtAAB2FFYi50eHRg"),
  (
    "ix/manifest",
    "dGhhaXNlYXJjaCBpbmRleCAxCrEJQB6DETCWYXd+YUZjLmh0bWxhRWIudHh0ogK4LnZrg4erAsf8+hsrb/RfGewB"
      + "GGkBg4erAsf8+htLUt6FBxggAg==",
  ),
]

test "the index's files are written as they were, byte for byte" with scenarios {
  files = [("site/a.html", "<title>นํ้า</title>A"), ("site/b.txt", "ก"), ("site/c.html", noindex)]
  with_site(files, () => {
    for command in ["build ix site", "withdraw ix b.txt"] {
      expect run_command(command).exit_code == 0
    }

    for (path, saved) in current_index { expect read_file_bytes(path) == codec.from_base64(saved) }
  })
}

test "a site is built, moved, withdrawn from and merged, and each command sees the last one's work"
    with scenarios {
  files = [
    ("site/a.html", "<title>นานา</title><p>ชาติ"),
    ("site/b.txt", "นา\u{200b}นานา"),
    ("site/gone.HTM", "นานาประเทศ"),
    ("site/plan.html", "<p>แผนนานาชาติ"),
    ("site/same.html", "<p>นานาสาระ"),
    ("site/.draft.html", "นานา"),
    ("site/a.css", "นานา"),
  ]

  with_site(files, () => {
    expect run_command("build ix site") == CommandResult { stdout: "indexed 5 pages\n" }
    expect run_command("search ix นานา --limit 3") == CommandResult {
      stdout: "b.txt (2 matches)\n  [นานา]นา\na.html (1 match) นานา\n  [นานา] ชาติ\n"
        + "gone.HTM (1 match)\n  [นานา]ประเทศ\n",
      stderr: "thaisearch: showing 3 of 5 pages\n",
    }

    write_file("next/a.html", "<title>นานา ชาติ</title>")
    write_file("next/b.txt", "นานานา\n")
    write_file("next/plan.html", "{noindex}<p>แผนนานาชาติ")
    write_file("next/same.html", "<h1>นา<b>นา</b>สาระ</h1>")
    expect run_command("update ix next")
      == CommandResult { stdout: "indexed 1 page, and removed 2\n" }
    expect run_command(`withdraw ix b.txt 'plan\x2ehtml'`)
      == CommandResult { stdout: "withdrew 2 pages\n" }
    expect run_command("merge ix --extras") == CommandResult { stdout: "merged 2 files into one\n" }

    write_file("next/plan.html", "<p>แผนนานาชาติ")
    expect run_command("update ix next") == CommandResult { stdout: "indexed 0 pages\n" }
    expect run_command("status ix")
      == CommandResult { stdout: "2 pages in 2 files\nwithdrawn: b.txt\nwithdrawn: plan.html\n" }
    expect run_command("search ix นานา") == CommandResult {
      stdout: "a.html (1 match) นานา ชาติ\n  [นานา] ชาติ\nsame.html (1 match)\n  [นานา]สาระ\n",
    }
  })
}
