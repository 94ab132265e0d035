// Commands that are cut short, meet a failing disk or run beside each other.
import server/scenarios {
  check_all_or_nothing, check_concurrent, main_host, read_file_bytes, run_command, write_file,
}
import ../main { add_extras, found, noindex, with_index }

// Each of these has work to do after `with_work_due`.
table Change   | arguments: Str {
  build        | "build ix site"
  update       | "update ix site"
  withdraw     | "withdraw ix news/rain.txt"
  ahead        | "withdraw --ahead ix new.txt"
  restore      | "restore ix index.html"
  merge        | "merge ix"
  merge_extras | "merge ix --extras"
}

const reads: List<Text> = ["search ix น้ำ", "status ix"]

fn with_work_due(scene: fn()) {
  with_index(() => {
    write_file("site/draft.html", "{noindex}ร่างน้ำ")
    add_extras()
    write_file("site/new.txt", "น้ำตก")
    write_file("site/draft.html", "ร่างน้ำ")
    write_file("site/forest.htm", "{noindex}ป่าต้นน้ำ")
    scene()
  })
}

test "whatever fails, the index is the old one or the new one" with scenarios {
  set_time_limit(120s)
  change = each(Change.all)
  with_work_due(() => check_all_or_nothing(change.arguments, reads: reads))
}

test "an update that only lists a tagged page is all or nothing, and takes its turn"
    with scenarios {
  with_index(() => {
    write_file("site/draft.html", noindex)
    if each(true, false) {
      check_all_or_nothing("update ix site", reads: reads)
    } else {
      check_concurrent("update ix site", "withdraw ix forest.htm", reads: reads)
    }
  })
}

test "whatever fails, a first build makes a whole index or none" with scenarios {
  with_index(() => check_all_or_nothing("build new site", reads: ["search new น้ำ"]))
}

test "two changes at once act as if one ran after the other" (first: Change, second: Change)
    with scenarios {
  set_time_limit(120s)
  with_work_due(() => check_concurrent(first.arguments, second.arguments, reads: reads))
}

test "a search beside a change sees the old index or the new one" with scenarios {
  change = each(Change.all)
  look = each(reads[0][..], "search --loose ix นํ้า")
  (first, second) = each((change.arguments, look), (look, change.arguments))
  with_work_due(() => check_concurrent(first, second, reads: reads))
}

test "a full disk leaves the old index, and no part of the new one" with scenarios {
  with_index(() => {
    main_host().edit_disk(disk => disk.free_bytes = 100)
    expect run_command("build ix site").exit_code == 2
    expect read_file_bytes("ix/000002.segment") is none
    expect found("ป่าไม้") == ["forest.htm"]
  })
}
