// The command line, the messages and the exit codes.
import cli
import io
import printf
import system
import ./chunks
import ./edits
import ./folder
import ./loose { Spelling }
import ./page_names { from_typed, printed }
import ./phrase as phrases
import ./search
import ./segment { Segment }
import ./tidying { tidy }

const exit_no_match: u8 = 1
const exit_failed: u8 = 2
const exit_pages_left_out: u8 = 3

// Indexes a site of Thai pages, and finds phrases in it. INDEX is a folder that this command keeps.
type Command =
  | build(index: cli.File, site: cli.File)   // index every page of the site afresh
  | update(index: cli.File, site: cli.File)  // put the site's changes in a small extra file
  // keep pages out of the index, even if their files stay
  | withdraw(index: cli.File, pages: Pages, WithdrawOptions)
  | restore(index: cli.File, pages: Pages)  // let the next update index withdrawn pages again
  | merge(index: cli.File, MergeOptions)  // merge the index's files into one
  | status(index: cli.File)  // count the pages and files, and list the withdrawn pages
  | search(index: cli.File, phrase: Text, SearchOptions)  // print the pages that have the phrase

data WithdrawOptions {
  ahead: Bool,  // also take names that the index doesn't have
}

data MergeOptions {
  extras: Bool,  // merge only the extra files, which is quicker
}

data SearchOptions {
  loose: Bool,         // also find other ways of typing the phrase
  limit: Limit?,       // print only the N pages with the most matches
  excerpts: Size = 3,  // print at most N excerpts of each page
}

type Pages = List<Text> where it.size > 0
type Limit = Int where it >= 1

Command is cli.Cli
WithdrawOptions is cli.Cli
MergeOptions is cli.Cli
SearchOptions is cli.Cli { limit as "-n --limit N", excerpts as "-e --excerpts N" }

table BadPhrase | message: Str {
  empty         | "the phrase is empty"
  not_utf8      | "the phrase isn't UTF-8"
}

fn run(command: Command) -> u8 {
  // Only `restore` takes a page off the withdrawn list.
  claim before folder.save_manifest(_, saved) {
    command is :restore(_, _)
      or last folder.read_manifest returned found and folder.keeps_withdrawn(found, saved)
  }

  // No page on that list is indexed. A merge only copies pages, and has claims of its own.
  claim before segment.Writer.add_page(_, name, _) {
    command is :merge(_, _)
      or last folder.read_manifest returned found and not folder.is_withdrawn(found, name)
  }

  // Only a build or an update changes the list of tagged pages.
  claim before folder.save_manifest(_, saved) {
    command is :build(_, _) | :update(_, _)
      or last folder.read_manifest returned some(was) and saved.tagged == was.tagged
  }

  // The index only switches to a file that has just been written in full.
  claim before folder.Editor.commit(_, _, file) {
    last folder.write_segment returned root and file.root == root
  }

  // No command goes round those four, by changing files in a way of its own.
  claim never uses files except [
    files.read,
    io.lock,
    io.sync,
    io.make_folders,
    folder.save_manifest,
    folder.write_segment,
    chunks.Writer.put,
    folder.remove_unlisted,
  ]

  match command {
    :build(index, site) => print_summary(edits.build(index.path(), site.path()))
    :update(index, site) => print_summary(edits.update(index.path(), site.path()))
    :withdraw(index, pages, options) =>
      run_withdraw(index.path(), Set.of(pages.map(from_typed)), options)
    :restore(index, pages) => run_restore(index.path(), Set.of(pages.map(from_typed)))
    :merge(index, options) => run_merge(index.path(), options)
    :status(index) => run_status(index.path())
    :search(index, phrase, options) => run_search(index.path(), phrase, options)
  }
}

fn count_pages(count: Int) -> Text { count.with_noun("page", "pages") }

fn print_summary(summary: edits.Summary) -> u8 {
  for name in summary.unknown_encoding {
    print_error("left out {printed(name)}: it isn't UTF-8, or valid in a charset that it names")
  }

  removed = if summary.removed > 0 { ", and removed {summary.removed}" } else { "" }
  Console.print("indexed {count_pages(summary.indexed)}{removed}")
  if summary.unknown_encoding.is_empty() { 0 } else { exit_pages_left_out }
}

fn run_withdraw(index_folder: Path, names: Set<Text>, options: WithdrawOptions) -> u8 {
  for name in edits.withdraw(index_folder, names, is_ahead: options.ahead) {
    print_error("{printed(name)} wasn't in the index; it's withdrawn ahead of time")
  }

  Console.print("withdrew {count_pages(names.size)}")
  0
}

fn run_restore(index_folder: Path, names: Set<Text>) -> u8 {
  edits.restore(index_folder, names)
  Console.print("restored {count_pages(names.size)}, for the next update to index")
  0
}

fn run_merge(index_folder: Path, options: MergeOptions) -> u8 {
  count = edits.merge(index_folder, kept: if options.extras { 1 } else { 0 })
  Console.print(if count == 0 { "nothing to merge" } else { "merged {count} files into one" })
  0
}

fn run_status(index_folder: Path) -> u8 {
  (index, manifest) = folder.open_with_manifest(index_folder)
  files = index.segments.size.with_noun("file", "files")
  Console.print("{count_pages(index.page_names().size)} in {files}")
  for name in manifest.withdrawn.union(manifest.tagged).keys().sorted() {
    reason = if manifest.tagged.has(name) { " (noindex)" } else { "" }
    Console.print("withdrawn: {printed(name)}{reason}")
  }

  0
}

fn read_phrase(typed: Str, spelling: Spelling) -> Text {
  claim if succeeds { result == loose.spelled(tidy(typed), spelling) }

  // A terminal that's set to TIS-620 sends bytes that tidying would take for spaces.
  if system.raw_name_bytes(typed).utf8() is none { fail BadPhrase.not_utf8 }
  phrase = tidy(typed)
  if phrase.is_empty() { fail BadPhrase.empty }
  if spelling is :loose { loose.rewrite(phrase).text } else { phrase }
}

fn run_search(index_folder: Path, typed: Str, options: SearchOptions) -> u8 {
  claim never uses files except [files.read]
  claim before Segment.read_skips(_, list) {
    last read_phrase returned phrase and phrases.is_in_phrase(list.pair, phrase)
  }

  claim if options.limit is some(limit) { Segment.read_page.calls.size <= limit }

  // The phrase and every file are in the spelling that was asked for.
  claim before search.find_pages(index, phrase) {
    asked = if options.loose { Spelling.loose } else { Spelling.exact }
    phrase == loose.spelled(tidy(typed), asked)
      and every segment in index.segments { segment.spelling == asked }
  }

  spelling: Spelling = if options.loose { :loose } else { :exact }
  phrase = read_phrase(typed, spelling)
  index = folder.open_index(index_folder, spelling)
  hits = search.find_pages(index, phrase)
  shown = hits.first_items(options.limit else hits.size)
  for hit in shown { Console.print(hit.describe(index, phrase, options.excerpts)) }

  if shown.size < hits.size { print_error("showing {shown.size} of {hits.size} pages") }

  if hits.is_empty() { exit_no_match } else { 0 }
}

fn print_error(message: Str) {
  io.print_error("thaisearch: {printf.replace_control_chars(message)}")
}

fn main() -> u8 {
  command = cli.read<Command>("thaisearch") catch e { return cli.report(e) }
  run(command) catch e {
    print_error(match e {
      io.Error(error) if error.reason is :too_many => "{error.unquoted()}; merge the index"
      io.Error(error) => error.unquoted()
      chunks.Damaged(damaged) => "{damaged.file} is damaged; build the index again"
      segment.NoLooseLists(older) => "{older.file} is too old for --loose; build the index again"
      folder.DamagedManifest(damaged) => "{damaged.file} is lost, damaged or another program's; "
        + "build in a new folder, and repeat any withdrawals"
      folder.NoIndex(missing) => "there's no index in {missing.folder}; make one with build"
      edits.WrongName(:not_indexed(name)) =>
        "the index has no page {printed(name)}; nothing was withdrawn; "
          + "use --ahead to withdraw it anyway"
      edits.WrongName(:impossible(name)) =>
        "no page can be named {printed(name)}; nothing was withdrawn"
      edits.WrongName(:not_withdrawn(name)) =>
        "{printed(name)} isn't withdrawn; nothing was restored"
      edits.WrongName(:tagged(name)) =>
        "{printed(name)} has a noindex tag; nothing was restored; take the tag out, and update"
      BadPhrase(problem) => problem.message
    })

    exit_failed
  }
}
