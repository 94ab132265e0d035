// What a build or an update puts in the index, and takes out.
import server/scenarios {
  CommandResult, read_file, read_file_bytes, remove_file, run_command, write_file,
}
import ../main { found, with_index }

test "a build replaces the index, and leaves other files in its folder alone" with scenarios {
  with_index(() => {
    write_file("ix/7.segment", "mine")
    write_file("site/forest.htm", "ป่าชายเลน")
    expect run_command("build ix site").exit_code == 0
    expect found("ป่าไม้").is_empty() and found("ชายเลน") == ["forest.htm"]
    expect read_file("ix/000001.segment") is none and read_file("ix/7.segment") == "mine"
  })
}

test "hidden files and other formats aren't pages" with scenarios {
  with_index(() => {
    for name in [".draft.html", ".git/a.txt", "news/.old/a.txt", "a.css"] {
      write_file("site/{name}", "ลับ")
    }

    expect run_command("build ix site").stdout == "indexed 3 pages\n"
  })
}

test "after an update, only the newest copy of a page is searched" with scenarios {
  with_index(() => {
    first = read_file_bytes("ix/000001.segment")
    write_file("site/forest.htm", "ป่าชายเลน")
    write_file("site/new.txt", "น้ำตก")
    remove_file("site/news/rain.txt")
    expect run_command("update ix site")
      == CommandResult { stdout: "indexed 2 pages, and removed 1\n" }
    expect found("ป่าไม้").is_empty() and found("ป่า") == ["forest.htm"]
    expect found("น้ำ") == ["index.html", "new.txt"]
    expect read_file_bytes("ix/000001.segment") == first

    write_file("site/news/rain.txt", "ฝนตกน้ำท่วม")
    expect run_command("update ix site").stdout == "indexed 1 page\n"
    expect found("ตก") == ["new.txt", "news/rain.txt"]
  })
}

test "an update writes nothing if no text has changed" with scenarios {
  with_index(() => {
    write_file("site/forest.htm", "<h1>ป่าไม้</h1>")
    expect run_command("update ix site") == CommandResult { stdout: "indexed 0 pages\n" }
    expect read_file_bytes("ix/000002.segment") is none
  })
}

test "an update notices a new title, though the text is the same, and a merge keeps it"
    with scenarios {
  with_index(() => {
    write_file("site/forest.htm", "<title>ก</title><p>ข")
    expect run_command("update ix site").stdout == "indexed 1 page\n"
    write_file("site/forest.htm", "<title>ก ข</title>")
    for command in ["update ix site", "merge ix --extras", "merge ix"] {
      expect run_command(command).exit_code == 0
      expect run_command("search ix ข").stdout == "forest.htm (1 match) ก ข\n  ก [ข]\n"
    }
  })
}
