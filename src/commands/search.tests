// What a search prints, and what it reads to do so.
import server/scenarios { CommandResult, run_command, write_file }
import ../main { found, spoil_page, with_index }

test "a search prints the pages that have the phrase, with the most matches first" with scenarios {
  with_index(() => {
    expect run_command("search ix น้ำ") == CommandResult {
      stdout: "index.html (2 matches) กรมน้ำ\n  กรม[น้ำ] ประหยัด[น้ำ]วันนี้\n"
        + "news/rain.txt (1 match)\n  ฝนตก[น้ำ]ท่วม\n",
    }

    expect found("ประหยัดน้ำ") == ["index.html"]
    expect found(" น้ำ\u{200b}ท่วม ") == ["news/rain.txt"]
    expect found("ปา").is_empty()
  })
}

test "a search can print fewer pages and excerpts" with scenarios {
  with_index(() => {
    expect run_command("search ix น้ำ --limit 1 --excerpts 0") == CommandResult {
      stdout: "index.html (2 matches) กรมน้ำ\n",
      stderr: "thaisearch: showing 1 of 2 pages\n",
    }

    expect run_command("search ix น้ำ --limit 0").exit_code == 2
    expect run_command("search ix น้ำ --excerpts -1").exit_code == 2
  })
}

test "a search prints three excerpts of a page, unless it's told otherwise" with scenarios {
  with_index(() => {
    write_file("site/long.txt", "ลับ{"-".repeat(60)}".repeat(5))
    expect run_command("update ix site").exit_code == 0
    expect run_command("search ix ลับ").stdout.count("[ลับ]") == 3
    expect run_command("search ix ลับ --excerpts 9").stdout.count("[ลับ]") == 5
  })
}

test "a search reads the stored text of only the pages that it prints" with scenarios {
  with_index(() => {
    best = run_command("search ix น้ำ --limit 1")
    expect best.exit_code == 0
    spoil_page("ป่าไม้")
    expect found("น้ำ") == ["index.html", "news/rain.txt"]
    spoil_page("ฝนตกน้ำท่วม")
    expect run_command("search ix น้ำ --limit 1") == best
    expect run_command("search ix น้ำ --limit 2").exit_code == 2
  })
}

test "a page can't send control characters to the terminal" with scenarios {
  with_index(() => {
    write_file("site/a\n.html", "<title>\u{1b}c</title>&#27;cลับ")
    expect run_command("build ix site").exit_code == 0
    expect run_command("search ix ลับ").stdout == "a\\x0a.html (1 match) c\n  c c[ลับ]\n"
  })
}
