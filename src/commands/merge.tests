// What a merge keeps, and how status shows that one is due.
import server/scenarios { CommandResult, read_file_bytes, remove_file, run_command }
import ../main { add_extras, found, with_index }

test "a merge changes no answer, and a withdrawn page stays gone" with scenarios {
  with_index(() => {
    add_extras()
    before = run_command("search ix น้ำ")
    expect found("น้ำ") == ["forest.htm", "news/rain.txt"]
    for (command, message) in [
      ("merge ix --extras", "merged 2 files into one\n"),
      ("merge ix --extras", "nothing to merge\n"),
      ("merge ix", "merged 2 files into one\n"),
      ("merge ix", "nothing to merge\n"),
      ("update ix site", "indexed 0 pages\n"),
    ] {
      expect run_command(command) == CommandResult { stdout: message }
      expect run_command("search ix น้ำ") == before
      expect found("ป่าไม้").is_empty()
    }
  })
}

test "a full merge writes what a build would, with no trace of a withdrawn page" with scenarios {
  with_index(() => {
    add_extras()
    expect run_command("merge ix").stdout == "merged 3 files into one\n"
    remove_file("site/index.html")
    expect run_command("build fresh site").exit_code == 0
    merged = read_file_bytes("ix/000004.segment") else panic("the merge wrote no file")
    expect read_file_bytes("fresh/000001.segment") == merged
    expect not merged.contains("ประหยัด") and not merged.contains("index.html")
    for number in 1..=3 { expect read_file_bytes("ix/00000{number}.segment") is none }
  })
}

test "status shows when a merge is due, and what's withdrawn" with scenarios {
  with_index(() => {
    expect run_command("status ix") == CommandResult { stdout: "3 pages in 1 file\n" }
    add_extras()
    expect run_command("status ix").stdout == "2 pages in 3 files\nwithdrawn: index.html\n"
  })
}
