// What a search with --loose finds and prints.
import server/scenarios { CommandResult, run_command, write_file }
import ../main { refusal, spoil_page, with_index, with_site }

test "a loose search finds a phrase however it was typed, and shows it as it was" with scenarios {
  files = [
    ("site/a.txt", "ประกาศสำนักงานน้ำแห่งชาติ ฉบับที่ ๑"),
    (
      "site/b.html",
      "<title>สํานักงานนํ้าเเห่งชาติ</title><p>ตามท่ีคณะรัฐมนตรีมีมติ เเละมอบหมายให้ สํานักงานนํ้าเเห่งชาติ ดําเนินการต่าง ๆ ตามเเผนงานประจำปีงบประมาณ",
    ),
    ("site/c.txt", "ติดต่อ สำนักงาน นำ้\nแห่่งชาติ ได้ทุกวัน"),
    ("site/d.txt", "สำนักงานนำแห่งชาติ ขายเเกงบนเกาะ"),
    ("site/dust.html", "<p>ฝุ่น PM ๒.๕ ปี ๒๕๗๐ และ Pm2.5 ปี2570</p>"),
    ("site/table.html", "<table><tr><td>PM2.5 ปี<td>25<td>70</table><p>P M 2.5 ปี 2570"),
  ]

  with_site(files, () => {
    expect run_command("build ix site") == CommandResult { stdout: "indexed 6 pages\n" }
    expect run_command("search --loose ix สำนักงานน้ำแห่งชาติ") == CommandResult {
      stdout: "b.html (2 matches) สํานักงานนํ้าเเห่งชาติ\n"
        + "  [สํานักงานนํ้าเเห่งชาติ] ตามท่ีคณะรัฐมนตรีมีมติ เเละมอ…\n"
        + "  …รัฐมนตรีมีมติ เเละมอบหมายให้ [สํานักงานนํ้าเเห่งชาติ] ดําเนินการต่าง ๆ ตามเเผนงา…\n"
        + "a.txt (1 match)\n"
        + "  ประกาศ[สำนักงานน้ำแห่งชาติ] ฉบับที่ ๑\n"
        + "c.txt (1 match)\n"
        + "  ติดต่อ [สำนักงาน นำ้ แห่่งชาติ] ได้ทุกวัน\n",
    }

    expect run_command("search ix สำนักงานน้ำแห่งชาติ")
      == CommandResult { stdout: "a.txt (1 match)\n" + "  ประกาศ[สำนักงานน้ำแห่งชาติ] ฉบับที่ ๑\n" }

    expect run_command("search --loose ix 'pm 2.5 ปี 2570'") == CommandResult {
      stdout: "dust.html (2 matches)\n" + "  ฝุ่น [PM ๒.๕ ปี ๒๕๗๐] และ [Pm2.5 ปี2570]\n",
    }

    expect run_command("search --loose ix เก")
      == CommandResult { stdout: "d.txt (1 match)\n" + "  สำนักงานนำแห่งชาติ ขายเเกงบน[เก]าะ\n" }

    expect run_command("withdraw ix a.txt") == CommandResult { stdout: "withdrew 1 page\n" }
    write_file("site/c.txt", "ติดต่อ สำนักงานน้ำแห่งชาติ ได้ทุกวัน")
    expect run_command("update ix site") == CommandResult { stdout: "indexed 1 page\n" }
    expect run_command("search --loose ix สํานักงานนํ้าเเห่งชาติ --limit 2 --excerpts 1")
      == CommandResult {
        stdout: "b.html (2 matches) สํานักงานนํ้าเเห่งชาติ\n"
          + "  [สํานักงานนํ้าเเห่งชาติ] ตามท่ีคณะรัฐมนตรีมีมติ เเละมอ…\n"
          + "c.txt (1 match)\n"
          + "  ติดต่อ [สำนักงานน้ำแห่งชาติ] ได้ทุกวัน\n",
      }
  })
}

test "spellings that are rewritten alike give the same output, and overlapping matches all count"
    with scenarios {
  with_index(() => {
    write_file("site/a.html", "<p>นํ้า<p>น้้ำ นำ้</p>นำ")
    expect run_command("update ix site").exit_code == 0
    for phrase in ["น้ำน้ำ", " นํ้า  นำ้ ", "น้ํ า\u{200b}น้้ำ"] {
      expect run_command("search --loose ix '{phrase}'")
        == CommandResult { stdout: "a.html (2 matches)\n  [นํ้า น้้ำ] นำ้ นำ\n" }
    }

    expect run_command("search --loose ix ปา") == CommandResult { exit_code: 1 }
    expect run_command("search --loose ix ' '") == refusal("the phrase is empty")
  })
}

test "a loose search reads the stored text of only the pages that it prints" with scenarios {
  with_index(() => {
    spoil_page("ป่าไม้")
    spoil_page("ฝนตกน้ำท่วม")
    expect run_command("search --loose ix นํ้า --limit 1 --excerpts 0") == CommandResult {
      stdout: "index.html (2 matches) กรมน้ำ\n",
      stderr: "thaisearch: showing 1 of 2 pages\n",
    }

    expect run_command("search --loose ix นํ้า --limit 2").exit_code == 2
  })
}

test "page names are never rewritten" with scenarios {
  with_index(() => {
    for name in ["A.html", "a.html"] { write_file("site/{name}", "PM") }
    expect run_command("update ix site").stdout == "indexed 2 pages\n"
    expect run_command("withdraw ix A.html").exit_code == 0
    expect run_command("search --loose ix pm").stdout == "a.html (1 match)\n  [PM]\n"
  })
}
