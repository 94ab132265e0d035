// Pages that aren't in UTF-8, which are read in the charset that they name or else left out.
import server/scenarios { CommandResult, run_command, write_file }
import ../main { flood_in_utf16, found, late_charset, left_out, noindex, with_index, with_site }
import ../tis_620

test "a page in an unknown encoding is reported, and the rest are indexed" with scenarios {
  with_index(() => {
    write_file("site/old.txt", tis_620.encode("น้ำ"))
    expect run_command("build ix site") == left_out("old.txt", "indexed 3 pages\n")
  })
}

test "Thai in UTF-16 with no byte order mark is reported too" with scenarios {
  with_index(() => {
    write_file("site/old.txt", flood_in_utf16)
    expect run_command("build ix site") == left_out("old.txt", "indexed 3 pages\n")
    expect found("น้ำท่วม") == ["news/rain.txt"]
  })
}

test "the old copy of a page whose encoding is now unknown isn't searched" with scenarios {
  with_index(() => {
    write_file("site/forest.htm", tis_620.encode("น้ำ"))
    expect run_command("update ix site").exit_code == 3
    expect found("ป่าไม้").is_empty()
  })
}

fn expect_read_in_tis_620(opening: Str) {
  with_site([], () => {
    write_file("site/p.html", tis_620.encode("{opening}<p>น้ำท่วม"))
    expect run_command("build ix site") == CommandResult { stdout: "indexed 1 page\n" }
    expect run_command("search ix น้ำ") == CommandResult { stdout: "p.html (1 match)\n  [น้ำ]ท่วม\n" }
  })
}

test "a charset in the body wins over an XML declaration" with scenarios {
  declaration = "<?xml version=\"1.0\" encoding=\"{each("iso-8859-1", "utf-8")}\"?>"
  expect_read_in_tis_620("{declaration}<html>{late_charset}")
}

test "a tag in a template doesn't withdraw a page whose charset is in its body" with scenarios {
  expect_read_in_tis_620("{late_charset}<template>{noindex}</template>")
}

test "a reference in a <meta> doesn't lose a page whose charset is in its body" with scenarios {
  description = "<meta name=\"description\" content=\"{each("&ldquo;ข่าว&rdquo;", "&#3585;")}\">"
  expect_read_in_tis_620("<head>{description}</head>{late_charset}")
}
