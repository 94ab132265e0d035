// Indexes that the program wrote at earlier times still serve, and its format stays the same.
import codec
import server/scenarios { CommandResult, read_file_bytes, run_command, write_file }
import ../main { found, late_charset, noindex, refusal, with_site }
import ../tis_620
import ./saved_indexes

fn write_index(files: saved_indexes.Files) {
  for (path, saved) in files {
    write_file(path, codec.from_base64(saved) else panic("that isn't base64"))
  }
}

test "an older index serves every command, and refuses a loose search until it's all rewritten"
    with scenarios {
  files = [("site/a.txt", "นํ้า"), ("site/b.txt", "น้ำ"), ("site/c.txt", "น้ำมา")]
  with_site(files, () => {
    write_index(saved_indexes.before_loose)
    refused = refusal("ix/000001.segment is too old for --loose; build the index again")
    expect run_command("status ix").stdout == "2 pages in 3 files\nwithdrawn: b.txt\n"
    expect run_command("search ix น้ำ") == CommandResult { stdout: "c.txt (1 match)\n  [น้ำ]มา\n" }
    expect run_command("search --loose ix น้ำ") == refused

    write_file("site/d.txt", "นำ้")
    for (command, message) in [
      ("update ix site", "indexed 1 page\n"),
      ("withdraw ix c.txt", "withdrew 1 page\n"),
      ("restore ix c.txt", "restored 1 page, for the next update to index\n"),
      ("merge ix --extras", "merged 4 files into one\n"),
    ] {
      expect run_command(command) == CommandResult { stdout: message }
      expect found("นํ้า") == ["a.txt"] and found("นำ้") == ["d.txt"]
      expect run_command("search --loose ix น้ำ") == refused
    }

    expect run_command("update ix site").stdout == "indexed 1 page\n"
    expect run_command(each("merge ix", "build ix site")).exit_code == 0
    expect run_command("search --loose ix น้ำ") == CommandResult {
      stdout: "a.txt (1 match)\n  [นํ้า]\nc.txt (1 match)\n  [น้ำ]มา\nd.txt (1 match)\n  [นำ้]\n",
    }
  })
}

test "an older index loses its tagged pages at the next update" with scenarios {
  files = [("site/a.html", "<meta name=robots content=none>ก"), ("site/b.txt", "ก")]
  with_site(files, () => {
    write_index(saved_indexes.before_noindex)
    expect found("ก") == ["a.html", "b.txt"]
    expect run_command("update ix site")
      == CommandResult { stdout: "indexed 0 pages, and removed 1\n" }
    expect found("ก") == ["b.txt"]
    expect run_command("search --loose ix ก").stdout == "b.txt (1 match)\n  [ก]\n"
    expect run_command("status ix").stdout == "1 page in 2 files\nwithdrawn: a.html (noindex)\n"
  })
}

test "an update puts right the pages that an older program misread" with scenarios {
  files = [
    ("site/a.html", "{late_charset}<noscript><iframe/></noscript>ก"),
    ("site/b.html", "{late_charset}ก<noscript><iframe/></noscript><meta name=robots content=none>"),
    ("site/c.html", "{late_charset}<meta name=robots content='noindex;nofollow'>ก"),
    ("site/d.html", "{late_charset}<meta name=robots content='max-image-preview: none'>ก"),
    ("site/e.html", "<?xml version='1.0' encoding='iso-8859-1'?>{late_charset}ก"),
    ("site/f.html", "{late_charset}<template>{noindex}</template>ก"),
    ("site/g.html", "<meta name=description content='&rdquo;'>{late_charset}ก"),
  ]

  with_site([], () => {
    for (path, source) in files { write_file(path, tis_620.encode(source)) }
    write_index(saved_indexes.before_reading_fixes)
    expect found("ก") == ["b.html", "c.html"] and found("¡") == ["e.html"]
    expect run_command("status ix").stdout
      == "4 pages in 1 file\nwithdrawn: d.html (noindex)\nwithdrawn: f.html (noindex)\n"

    expect run_command("update ix site")
      == CommandResult { stdout: "indexed 5 pages, and removed 2\n" }
    expect found("ก") == ["a.html", "d.html", "e.html", "f.html", "g.html"]
    expect found("¡").is_empty()
    expect run_command("status ix").stdout
      == "5 pages in 2 files\nwithdrawn: b.html (noindex)\nwithdrawn: c.html (noindex)\n"
  })
}

test "the index's files are written as they were, byte for byte" with scenarios {
  files = [("site/a.html", "<title>นํ้า</title>A"), ("site/b.txt", "ก"), ("site/c.html", noindex)]
  with_site(files, () => {
    for command in ["build ix site", "withdraw ix b.txt"] {
      expect run_command(command).exit_code == 0
    }

    for (path, saved) in saved_indexes.current_format {
      expect read_file_bytes(path) == codec.from_base64(saved)
    }
  })
}
