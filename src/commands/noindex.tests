// Pages that keep themselves out with a noindex tag.
import server/scenarios { CommandResult, read_file_bytes, remove_file, run_command, write_file }
import ../main { found, left_out, noindex, refusal, with_index, with_site }
import ../tis_620

test "a page with a noindex tag is left out with no warning, until the tag is taken out"
    with scenarios {
  with_index(() => {
    write_file("site/forest.htm", "{noindex}ป่าไม้")
    write_file("site/draft.html", "ร่างป่าไม้{noindex}")
    (command, message) = each(
      ("update ix site", "indexed 0 pages, and removed 1\n"),
      ("build ix site", "indexed 2 pages\n"),
    )
    expect run_command(command) == CommandResult { stdout: message }
    for later in ["update ix site", "merge ix --extras", "merge ix"] {
      expect run_command(later).exit_code == 0
      expect found("ป่าไม้").is_empty()
      expect run_command("search --loose ix ป่าไม้") == CommandResult { exit_code: 1 }
    }

    write_file("site/forest.htm", "ป่าไม้")
    expect run_command(command).exit_code == 0
    expect found("ป่าไม้") == ["forest.htm"]
  })
}

test "a robots tag withdraws its page however it's punctuated, unless it's only about pictures"
    with scenarios {
  files = [
    ("site/semicolon.html", `<meta name="robots" content="noindex;nofollow"><p>ร่างงบประมาณ`),
    ("site/slash.html", `<meta name=robots content=noindex/><p>ร่างงบประมาณ`),
    ("site/space.html", `<meta name="robots " content="noindex"><p>ร่างงบประมาณ`),
    ("site/colon.html", `<meta name="robots" content="googlebot: noindex"><p>ร่างงบประมาณ`),
    (
      "site/both.html",
      `<meta name="robots" content="max-image-preview: none; NONE"><p>ร่างงบประมาณ`,
    ),
    ("site/photo.html", `<meta name="robots" content="max-image-preview: none"><p>ภาพแถลงงบประมาณ`),
    (
      "site/chart.html",
      `<meta name="robots" content="index, max-image-preview :  NONE"><p>กราฟงบประมาณ`,
    ),
  ]

  with_site(files, () => {
    expect run_command("build ix site") == CommandResult { stdout: "indexed 2 pages\n" }
    expect run_command("status ix").stdout
      == "2 pages in 1 file\nwithdrawn: both.html (noindex)\nwithdrawn: colon.html (noindex)\n"
        + "withdrawn: semicolon.html (noindex)\nwithdrawn: slash.html (noindex)\n"
        + "withdrawn: space.html (noindex)\n"

    write_file(
      "site/both.html",
      `<meta name="robots" content="max-image-preview: none; nofollow"><p>งบประมาณฉบับจริง`,
    )
    write_file("site/chart.html", `<meta content=none name=robots/><p>กราฟงบประมาณ`)
    expect run_command("update ix site")
      == CommandResult { stdout: "indexed 1 page, and removed 1\n" }
    expect run_command("search ix งบประมาณ") == CommandResult {
      stdout: "both.html (1 match)\n  [งบประมาณ]ฉบับจริง\nphoto.html (1 match)\n  ภาพแถลง[งบประมาณ]\n",
    }
  })
}

fn has_tag(name: Str) -> CommandResult {
  refusal("{name} has a noindex tag; nothing was restored; take the tag out, and update")
}

test "tagged pages are listed as withdrawn, and can't be restored" with scenarios {
  files: [(Str, Str)] = [
    ("site/news.html", "<title>ข่าว</title><p>ประกาศผลสอบ"),
    ("site/draft.html", "{noindex}<title>ร่าง</title><p>ร่างประกาศผลสอบ"),
    ("site/hr/names.html", "<p>รายชื่อตามผลสอบ</p><META CONTENT='nofollow,NONE' NAME=Robots>"),
    (
      "site/google.html",
      `<meta name="googlebot" content="noindex">`
        + `<meta name="robots" content="noindexing nofollow"><p>ผลสอบรอบสอง`,
    ),
    ("site/old.html", "<!-- {noindex} --><script>x='{noindex}'</script><p>ผลสอบปี ๒๕๖๙"),
    ("site/howto.txt", "{noindex} ใช้ซ่อนหน้าที่ยังไม่เผยแพร่ เช่น หน้าร่างของผลสอบ"),
  ]

  with_site(files, () => {
    expect run_command("build ix site") == CommandResult { stdout: "indexed 4 pages\n" }
    expect run_command("search ix ผลสอบ --excerpts 0").stdout
      == "google.html (1 match)\nhowto.txt (1 match)\nnews.html (1 match) ข่าว\nold.html (1 match)\n"
    expect run_command("restore ix draft.html") == has_tag("draft.html")
    expect run_command("status ix").stdout
      == "4 pages in 1 file\nwithdrawn: draft.html (noindex)\nwithdrawn: hr/names.html (noindex)\n"

    write_file("site/draft.html", "<title>ฉบับจริง</title><p>ประกาศ ผลสอบ")
    write_file("site/news.html", "{noindex}<title>ข่าว</title><p>ประกาศผลสอบ")
    expect run_command("update ix site")
      == CommandResult { stdout: "indexed 1 page, and removed 1\n" }
    expect run_command("merge ix") == CommandResult { stdout: "merged 2 files into one\n" }
    expect run_command("search --loose ix ประกาศผลสอบ")
      == CommandResult { stdout: "draft.html (1 match) ฉบับจริง\n  ฉบับจริง [ประกาศ ผลสอบ]\n" }
    expect run_command("status ix").stdout
      == "4 pages in 1 file\nwithdrawn: hr/names.html (noindex)\nwithdrawn: news.html (noindex)\n"
  })
}

test "a tagged page is listed until it's deleted or its encoding is unknown, and takes no extra file"
    with scenarios {
  with_index(() => {
    write_file("site/a.html", noindex)
    write_file("site/b.html", noindex)
    expect run_command("update ix site") == CommandResult { stdout: "indexed 0 pages\n" }
    expect run_command("status ix").stdout
      == "3 pages in 1 file\nwithdrawn: a.html (noindex)\nwithdrawn: b.html (noindex)\n"

    remove_file("site/a.html")
    write_file("site/b.html", tis_620.encode("{noindex}น้ำ"))
    (command, message) =
      each(("update ix site", "indexed 0 pages\n"), ("build ix site", "indexed 3 pages\n"))
    expect run_command(command) == left_out("b.html", message)

    expect run_command("status ix").stdout == "3 pages in 1 file\n"
  })
}

test "one tagged page refuses a whole restoration, and status has both kinds in one order"
    with scenarios {
  with_index(() => {
    write_file("site/g.html", noindex)
    expect run_command("update ix site").exit_code == 0
    expect run_command("withdraw ix index.html forest.htm").exit_code == 0
    manifest = read_file_bytes("ix/manifest")
    expect run_command("restore ix forest.htm g.html") == has_tag("g.html")
    expect read_file_bytes("ix/manifest") == manifest
    expect run_command("status ix").stdout
      == "1 page in 2 files\nwithdrawn: forest.htm\n"
        + "withdrawn: g.html (noindex)\nwithdrawn: index.html\n"
  })
}

test "a tagged page that's withdrawn by hand too stays out without its tag, until it's restored"
    with scenarios {
  with_index(() => {
    refresh = each("update ix site", "build ix site")
    withdraw = each("withdraw ix forest.htm", "withdraw --ahead ix forest.htm")
    write_file("site/forest.htm", "{noindex}ป่าไม้")
    for command in each([refresh, withdraw], [withdraw, refresh]) {
      expect run_command(command) is CommandResult { exit_code: 0, stderr: "", .. }
    }

    expect run_command("status ix").stdout.lines()[1..] == ["withdrawn: forest.htm (noindex)"]
    expect run_command("restore ix forest.htm") == has_tag("forest.htm")

    write_file("site/forest.htm", "ป่าไม้")
    expect run_command(refresh).exit_code == 0
    expect found("ป่าไม้").is_empty()
    expect run_command("status ix").stdout.lines()[1..] == ["withdrawn: forest.htm"]

    expect run_command("restore ix forest.htm").exit_code == 0
    expect run_command(refresh).exit_code == 0
    expect found("ป่าไม้") == ["forest.htm"]
  })
}
