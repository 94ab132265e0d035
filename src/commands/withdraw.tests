// Withdrawing pages by hand, ahead of time or not, and restoring them.
import server/scenarios { CommandResult, read_file, read_file_bytes, run_command, write_file }
import ../main { flood_in_utf16, found, left_out, refusal, with_index, with_site }
import ../tis_620

test "a withdrawn page stays gone, though its file is on the site" with scenarios {
  with_index(() => {
    expect run_command("withdraw ix news/rain.txt") == CommandResult { stdout: "withdrew 1 page\n" }
    expect found("น้ำ") == ["index.html"]
    write_file("site/news/rain.txt", "น้ำลดแล้ว")
    for command in ["update ix site", "build ix site", "withdraw ix news/rain.txt"] {
      expect run_command(command).exit_code == 0
      expect found("น้ำ") == ["index.html"]
    }
  })
}

test "a restored page comes back with the next update, and its old copy never does" with scenarios {
  with_index(() => {
    expect run_command("withdraw ix forest.htm index.html").exit_code == 0
    write_file("site/forest.htm", "ป่าชายเลน")
    expect run_command("restore ix forest.htm")
      == CommandResult { stdout: "restored 1 page, for the next update to index\n" }
    expect found("ป่า").is_empty()
    expect run_command("update ix site").stdout == "indexed 1 page\n"
    expect found("ชายเลน") == ["forest.htm"] and found("ป่าไม้").is_empty()
    expect found("กรมน้ำ").is_empty()
  })
}

test "one mistyped name refuses a whole withdrawal or restoration" with scenarios {
  with_index(() => {
    expect run_command("withdraw ix forest.htm site/index.html") == refusal(
      "the index has no page site/index.html; nothing was withdrawn; "
        + "use --ahead to withdraw it anyway"
    )
    expect found("ป่าไม้") == ["forest.htm"]
    expect run_command("withdraw ix forest.htm").exit_code == 0
    expect run_command("restore ix forest.htm index.html")
      == refusal("index.html isn't withdrawn; nothing was restored")
    expect run_command("update ix site").stdout == "indexed 0 pages\n"
  })
}

fn not_in_index(name: Str) -> Text {
  "thaisearch: {name} wasn't in the index; it's withdrawn ahead of time\n"
}

test "a page that's withdrawn ahead of time isn't found until it's restored" with scenarios {
  with_index(() => {
    expect run_command("withdraw ix index.html").exit_code == 0
    expect run_command("withdraw --ahead ix plan.html index.html forest.htm old.TXT plan.html")
      == CommandResult {
        stdout: "withdrew 4 pages\n",
        stderr: not_in_index("plan.html") + not_in_index("old.TXT"),
      }

    expect run_command("withdraw ix plan.html") == CommandResult { stdout: "withdrew 1 page\n" }
    expect run_command("status ix").stdout
      == "1 page in 3 files\nwithdrawn: forest.htm\n"
        + "withdrawn: index.html\nwithdrawn: old.TXT\nwithdrawn: plan.html\n"

    write_file("site/plan.html", "แผนลับ")
    write_file("site/old.TXT", tis_620.encode("น้ำ"))
    for command in ["merge ix --extras", "merge ix", "update ix site", "build ix site"] {
      expect run_command(command) is CommandResult { exit_code: 0, stderr: "", .. }
      expect found("ลับ").is_empty() and found("ป่าไม้").is_empty()
    }

    expect run_command("restore ix plan.html").exit_code == 0
    expect run_command("update ix site") == CommandResult { stdout: "indexed 1 page\n" }
    expect found("ลับ") == ["plan.html"]
  })
}

test "an embargoed page stays out when its file arrives, and other new pages don't" with scenarios {
  files = [
    ("site/menu.html", "<p>ข่าวน้ำท่วม"),
    ("site/old.txt", flood_in_utf16),
    ("site/rain.txt", "ฝนตกน้ำท่วม\n"),
  ]

  with_site(files, () => {
    expect run_command("build ix site") == left_out("old.txt", "indexed 2 pages\n")
    menu = "menu.html (1 match)\n  ข่าว[น้ำท่วม]\n"
    expect run_command("search ix น้ำท่วม")
      == CommandResult { stdout: "{menu}rain.txt (1 match)\n  ฝนตก[น้ำท่วม]\n" }

    expect run_command("withdraw ix news/plan.html") == refusal(
      "the index has no page news/plan.html; nothing was withdrawn; "
        + "use --ahead to withdraw it anyway"
    )
    expect run_command("withdraw --ahead ix menu.html ./rain.txt")
      == refusal("no page can be named ./rain.txt; nothing was withdrawn")
    expect run_command("withdraw --ahead ix news/plan.html old.txt rain.txt news/plan.html")
      == CommandResult {
        stdout: "withdrew 3 pages\n",
        stderr: not_in_index("news/plan.html") + not_in_index("old.txt"),
      }

    write_file("site/news/plan.html", "<p>แผนรับน้ำท่วม")
    write_file("site/news/today.txt", "น้ำท่วมลดแล้ว\n")
    expect run_command("update ix site") == CommandResult { stdout: "indexed 1 page\n" }
    expect run_command("search ix น้ำท่วม")
      == CommandResult { stdout: "{menu}news/today.txt (1 match)\n  [น้ำท่วม]ลดแล้ว\n" }
    expect run_command("restore ix news/plan.html")
      == CommandResult { stdout: "restored 1 page, for the next update to index\n" }
  })
}

test "a name that no page could have refuses a whole withdrawal ahead of time" with scenarios {
  with_index(() => {
    manifest = read_file_bytes("ix/manifest")
    for name in [
      "/a.html", "./a.html", "a//b.html", ".a.html", "a/../b.html", "a/.html", "a.html/", "a.pdf",
      "html", "a.html/b", "",
    ] {
      expect run_command("withdraw --ahead ix forest.htm plan.html '{name}'")
        == refusal("no page can be named {name}; nothing was withdrawn")
    }

    expect run_command(`withdraw --ahead ix '\x2ea.html'`)
      == refusal("no page can be named .a.html; nothing was withdrawn")
    expect read_file_bytes("ix/manifest") == manifest and read_file("ix/000002.segment") is none
    expect run_command("withdraw --ahead typo plan.html")
      == refusal("there's no index in typo; make one with build")
  })
}

const path_pieces: List<Text> = ["a", "ก", "/", ".", ".htm", "l", ".TxT", " "]

type PathPiece = Size where it < path_pieces.size

test "a name can be withdrawn ahead of time just if a page could have it" (
  pieces: List<PathPiece>,
  ending: PathPiece,
) with scenarios {
  name = (pieces.first_items(5) + [ending]).map(n => copy path_pieces[n]).join("")
  is_possible = name.split('/').all(part => not part.is_empty() and not part.starts_with("."))
    and [".html", ".htm", ".txt"].any(end => name.lower_ascii().ends_with(end))
  with_index(() => {
    expect run_command("withdraw --ahead ix '{name}'").exit_code == if is_possible { 0 } else { 2 }
    if not is_possible { return }
    write_file("site/{name}", "ลับ")
    expect run_command("update ix site").stdout == "indexed 0 pages\n"
    expect run_command("restore ix '{name}'").exit_code == 0
    expect run_command("update ix site").stdout == "indexed 1 page\n"
  })
}
