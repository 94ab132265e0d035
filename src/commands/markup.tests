// Pages whose markup is left open, and what's searched in them.
import server/scenarios { CommandResult, run_command }
import ../main { noindex, with_site }

test "a script in a drawing or after one stays hidden, and the text after it is found"
    with scenarios {
  files = [
    ("site/icon.html", `<svg><script>for(i=0;i<n;i++){}</script></svg><p>ภาพน้ำท่วม`),
    (
      "site/menu.html",
      `<div><svg><path d="M0"/></div><script>var s="<p>น้ำท่วมลับ</p>";</script><p>ข่าวน้ำท่วม`,
    ),
  ]

  with_site(files, () => {
    expect run_command("build ix site") == CommandResult { stdout: "indexed 2 pages\n" }
    expect run_command("search ix น้ำท่วม") == CommandResult {
      stdout: "icon.html (1 match)\n  ภาพ[น้ำท่วม]\nmenu.html (1 match)\n  ข่าว[น้ำท่วม]\n",
    }
  })
}

test "a tracking snippet doesn't lose the rest of its page" with scenarios {
  snippet = `<noscript><iframe src="ns.html"/></noscript>`
  files: [(Str, Str)] = [
    ("site/news.html", "<title>ข่าว</title><body>{snippet}<p>ประกาศผลสอบ"),
    ("site/draft.html", "<title>รายชื่อลับ</title><body>{snippet}{noindex}"),
    ("site/js.html", "<body>{snippet}<script>s=\"<iframe></iframe>รหัสลับ\"</script>"),
    ("site/note.html", "<body><noscript>โปรดเปิดสคริปต์<!-- x </noscript><p>ผลสอบรอบสอง"),
    (
      "site/style.html",
      `<body><noscript><style>p{}</NOSCRIPT><p>ผลสอบรอบสาม<noscript><iframe></noscript><p>ผลสอบซ่อม`,
    ),
    ("site/inside.html", "<head><noscript>{noindex}</noscript></head><p>ผลสอบลับ"),
    ("site/map.html", `<p>แผนที่<iframe src="map.html"/><p>ผลสอบ`),
  ]

  with_site(files, () => {
    expect run_command("build ix site") == CommandResult { stdout: "indexed 5 pages\n" }
    expect run_command("search ix ผลสอบ") == CommandResult {
      stdout: "style.html (2 matches)\n  [ผลสอบ]รอบสาม [ผลสอบ]ซ่อม\n"
        + "news.html (1 match) ข่าว\n  ข่าว ประกาศ[ผลสอบ]\n"
        + "note.html (1 match)\n  โปรดเปิดสคริปต์ [ผลสอบ]รอบสอง\n",
    }

    expect run_command("search --loose ix ลับ") == CommandResult { exit_code: 1 }
    expect run_command("status ix").stdout
      == "5 pages in 1 file\nwithdrawn: draft.html (noindex)\nwithdrawn: inside.html (noindex)\n"
  })
}
