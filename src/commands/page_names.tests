// Naming a page on the command line, as a search prints it.
import shlex
import system
import server/scenarios { CommandResult, run_command, write_file }
import ../main { found, with_index }
import ../tis_620

test "a page whose file is named in TIS-620 can be withdrawn as a search prints it" with scenarios {
  with_index(() => {
    write_file("site/{system.decode_file_name(tis_620.encode("น้ำ"))}.txt", "ลับหนึ่ง")
    write_file("site/{system.decode_file_name(tis_620.encode("ป่า"))}.txt", "ลับสอง")
    expect run_command("update ix site").stdout == "indexed 2 pages\n"
    expect run_command("withdraw ix '{found("ลับหนึ่ง")[0]}'")
      == CommandResult { stdout: "withdrew 1 page\n" }
    expect found("ลับหนึ่ง").is_empty() and found("ลับสอง").size == 1
  })
}

// Pieces of file names: some that a terminal can't show, and some that might stand in for those.
const name_pieces: List<List<u8>> = [[0xb9], [0xe0], [0xb8], [0x81], [0xff]]
  + "\n \u{1b} \u{202e} \u{10feb9} \u{fffd} ก ' % %b9 \\ \\x \\xb9 b9 5c".split(' ')
    .map(piece => copy piece.bytes)

type Piece = Size where it < name_pieces.size

fn page_name(pieces: [Piece]) -> Text {
  system.decode_file_name(concat([pieces.first_items(6).flat_map(n => name_pieces[n]), ".txt"]))
}

test "a name that's printed is safe to show, and withdraws or restores just its own page" (
  first: List<Piece>,
  second: List<Piece>,
) with scenarios {
  names = ["a{page_name(first)}", "a{page_name(second)}"]
  if names[0] == names[1] { return }
  with_index(() => {
    write_file("site/{names[0]}", "ลับหนึ่ง")
    write_file("site/{names[1]}", "ลับสอง")
    expect run_command("update ix site").stdout == "indexed 2 pages\n"
    [printed] = found("ลับหนึ่ง") else panic("one page has that")
    expect not printed.chars.any(c => c.is_unsafe_to_print())

    expect run_command(shlex.join(["withdraw", "ix", printed])).exit_code == 0
    expect found("ลับหนึ่ง").is_empty() and found("ลับสอง").size == 1
    expect run_command("status ix").stdout == "4 pages in 3 files\nwithdrawn: {printed}\n"

    expect run_command(shlex.join(["restore", "ix", printed])).exit_code == 0
    expect run_command("update ix site").stdout == "indexed 1 page\n"
    expect found("ลับหนึ่ง") == [printed]
  })
}
