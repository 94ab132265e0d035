// Helpers that run the real main on a simulated machine, and tests of the command line as a whole.
// Each rule's tests of this kind are in commands/.
import server/scenarios { CommandResult, read_file_bytes, run_command, write_file }

// Runs a test's commands on a machine that has these files, each a path and its text.
pub fn with_site(files: [(Str, Str)], scene: fn()) {
  scenarios.run(main, autostart: false, files: files.map(x => (x.0, x.1.bytes)), scene)
}

// Runs them on a machine that has a small site, and its index in ix.
pub fn with_index(scene: fn()) {
  files = [
    ("site/index.html", "<title>กรมน้ำ</title><p>ประหยัด<b>น้ำ</b>วันนี้"),
    ("site/news/rain.txt", "ฝนตกน้ำท่วม"),
    ("site/forest.htm", "ป่าไม้"),
  ]

  with_site(files, () => {
    expect run_command("build ix site") == CommandResult { stdout: "indexed 3 pages\n" }
    scene()
  })
}

// Returns the names of the pages that a search of ix prints.
pub fn found(phrase: Str) -> List<Text> {
  outcome = run_command("search ix '{phrase}'")
  expect outcome.stderr == ""
  expect outcome.exit_code == if outcome.stdout.is_empty() { 1 } else { 0 }
  outcome.stdout.lines().filter(line => not line.starts_with(" ")).map(line => copy line.cut(' ').0)
}

pub fn refusal(message: Str) -> CommandResult {
  CommandResult { exit_code: 2, stderr: "thaisearch: {message}\n" }
}

// What a build or an update gives if it leaves out one page for its encoding.
pub fn left_out(name: Str, stdout: Str) -> CommandResult {
  CommandResult {
    exit_code: 3,
    stdout,
    stderr: "thaisearch: left out {name}: it isn't UTF-8, or valid in a charset that it names\n",
  }
}

// Damages the stored text of the page that has these words, so that a search fails if it reads it.
pub fn spoil_page(words: Str) {
  var saved = read_file_bytes("ix/000001.segment") else panic("there's no segment")
  at = saved.find_bytes(words) else panic("no page has {words}")
  saved[at] ^= 1
  write_file("ix/000001.segment", saved)
}

// Leaves ix with a main file and two extra ones, which replace one page and withdraw another.
pub fn add_extras() {
  write_file("site/forest.htm", "ป่าต้นน้ำ")
  expect run_command("update ix site").exit_code == 0
  expect run_command("withdraw ix index.html").exit_code == 0
}

pub const noindex = `<meta name="robots" content="noindex">`

pub const late_charset = `<body><meta charset="tis-620">`

// This is น้ำท่วม, with no byte order mark.
pub const flood_in_utf16 = "\u{19}\u{e}I\u{e}3\u{e}\u{17}\u{e}H\u{e}'\u{e}!\u{e}"

test "mistakes on the command line are refused, and change nothing" with scenarios {
  with_index(() => {
    expect run_command("search ix ' '") == refusal("the phrase is empty")
    expect run_command("search site น้ำ") == refusal("there's no index in site; make one with build")
    expect run_command("build ix typo") == refusal("typo: no such file or folder")
    expect run_command("update ix typo") == refusal("typo: no such file or folder")
    expect run_command("update typo site")
      == refusal("there's no index in typo; make one with build")
    expect run_command("search ix").exit_code == 2
    expect found("ป่าไม้") == ["forest.htm"]
  })
}

test "a site is built, moved, withdrawn from and merged, and each command sees the last one's work"
    with scenarios {
  files = [
    ("site/a.html", "<title>นานา</title><p>ชาติ"),
    ("site/b.txt", "นา\u{200b}นานา"),
    ("site/gone.HTM", "นานาประเทศ"),
    ("site/plan.html", "<p>แผนนานาชาติ"),
    ("site/same.html", "<p>นานาสาระ"),
    ("site/.draft.html", "นานา"),
    ("site/a.css", "นานา"),
  ]

  with_site(files, () => {
    expect run_command("build ix site") == CommandResult { stdout: "indexed 5 pages\n" }
    expect run_command("search ix นานา --limit 3") == CommandResult {
      stdout: "b.txt (2 matches)\n  [นานา]นา\na.html (1 match) นานา\n  [นานา] ชาติ\n"
        + "gone.HTM (1 match)\n  [นานา]ประเทศ\n",
      stderr: "thaisearch: showing 3 of 5 pages\n",
    }

    write_file("next/a.html", "<title>นานา ชาติ</title>")
    write_file("next/b.txt", "นานานา\n")
    write_file("next/plan.html", "{noindex}<p>แผนนานาชาติ")
    write_file("next/same.html", "<h1>นา<b>นา</b>สาระ</h1>")
    expect run_command("update ix next")
      == CommandResult { stdout: "indexed 1 page, and removed 2\n" }
    expect run_command(`withdraw ix b.txt 'plan\x2ehtml'`)
      == CommandResult { stdout: "withdrew 2 pages\n" }
    expect run_command("merge ix --extras") == CommandResult { stdout: "merged 2 files into one\n" }

    write_file("next/plan.html", "<p>แผนนานาชาติ")
    expect run_command("update ix next") == CommandResult { stdout: "indexed 0 pages\n" }
    expect run_command("status ix")
      == CommandResult { stdout: "2 pages in 2 files\nwithdrawn: b.txt\nwithdrawn: plan.html\n" }
    expect run_command("search ix นานา") == CommandResult {
      stdout: "a.html (1 match) นานา ชาติ\n  [นานา] ชาติ\nsame.html (1 match)\n  [นานา]สาระ\n",
    }
  })
}
