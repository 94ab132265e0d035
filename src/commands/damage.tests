// An index whose files are damaged or lost.
import server/scenarios { read_file_bytes, remove_file, run_command, write_file }
import ../main { add_extras, found, refusal, spoil_page, with_index, with_site }

test "a damaged or missing segment is reported, and a build mends it" with scenarios {
  with_index(() => {
    add_extras()
    remove_file("ix/000003.segment")  // This is the one that hides the withdrawn page.
    expect run_command("search ix น้ำ") == refusal("ix/000003.segment: no such file or folder")
    write_file("ix/000003.segment", read_file_bytes("ix/000002.segment") else panic("no update"))
    for command in ["search ix น้ำ", "merge ix", "update ix site"] {
      expect run_command(command) == refusal("ix/000003.segment is damaged; build the index again")
    }

    expect run_command("build ix site").exit_code == 0
    expect found("น้ำ") == ["forest.htm", "news/rain.txt"]
  })
}

test "with any byte of a segment damaged, a command is refused or does what it always did"
    with scenarios {
  set_time_limit(120s)
  with_site([("site/a.txt", "กาก")], () => {
    expect run_command("build ix site").exit_code == 0
    sound = read_file_bytes("ix/000001.segment") else panic("there's no segment")
    refused = refusal("ix/000001.segment is damaged; build the index again")
    commands = [
      "search ix ก",
      "search ix าก",
      "search --loose ix ก",
      "search --loose ix าก",
      "update ix site",
      "status ix",
    ]

    outcomes = commands.map(command => run_command(command))
    for at in 0..sound.size {
      var damaged = copy sound, is_noticed = false
      damaged[at] ^= 1
      write_file("ix/000001.segment", damaged)
      for i, command in commands {
        outcome = run_command(command)
        expect outcome == outcomes[i] or outcome == refused
        if outcome == refused { is_noticed = true }
      }

      // Between them, the commands read the whole file.
      expect is_noticed
    }
  })
}

test "an update or a merge that meets a damaged page is refused, and changes nothing"
    with scenarios {
  with_index(() => {
    add_extras()
    spoil_page("ฝนตกน้ำท่วม")
    manifest = read_file_bytes("ix/manifest")
    for command in ["update ix site", "merge ix"] {
      expect run_command(command) == refusal("ix/000001.segment is damaged; build the index again")
      expect read_file_bytes("ix/manifest") == manifest
    }
  })
}

test "a lost or damaged manifest is reported, and never replaced" with scenarios {
  with_index(() => {
    add_extras()
    sound = read_file_bytes("ix/manifest") else panic("there's no manifest")
    expected = refusal(
      "ix/manifest is lost, damaged or another program's; "
        + "build in a new folder, and repeat any withdrawals"
    )

    for at in 0..sound.size {
      var damaged = copy sound
      damaged[at] ^= 1
      write_file("ix/manifest", damaged)
      expect run_command("search ix น้ำ") == expected
      write_file("ix/manifest", sound[..at])
      expect run_command("build ix site") == expected
    }

    remove_file("ix/manifest")
    expect run_command("build ix site") == expected
    expect run_command("update ix site") == refusal("there's no index in ix; make one with build")
    expect read_file_bytes("ix/000003.segment") is not none
  })
}
