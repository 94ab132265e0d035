import file_details
import sim { always }
import system { FakeDisk }
import ./folder
import ./loose
import ./model { Key, Letter, spell, type_out }
import ./search
import ./tis_620

with Fs, Disk, FileInfo, FileControl = FakeDisk.new()

table Name | file: Str {
  a        | "a.html"
  b        | "b.html"
  c        | "c.html"
  late     | "late.html"  // isn't on the site at first
}

type Step =
  | write(Name, List<Letter>)
  | publish(Name, List<Letter>)  // a write and then an update
  | retype(Name, List<Key>)  // the same, with spellings that only a loose search forgives
  | retitle(Name)  // moves the page's text into its title or out of it, and then updates
  | retag(Name)  // gives the page's file a noindex tag, or takes it out
  | publish_retag(Name)  // the same, and then an update
  | delete(Name)
  | update
  | build
  | withdraw(Name)
  | withdraw_ahead(Name)
  | restore(Name)
  | merge(kept: Kept)

type Kept = Size where it <= 2

// What the webmaster believes: the files on the site, and the pages that are searched.
type Model {
  site: Map<Text, Page> = Map(),
  searched: Map<Text, Page> = Map(),
  withdrawn: Set<Text> = Set(),
  tagged_on_site: Set<Text> = Set(),
  tagged: Set<Text> = Set(),  // at the last build or update
}

fn Model.refresh(edit self) {
  @searched = Map()
  @tagged = @tagged_on_site
  for name, page in @site {
    if not @is_listed(name) { @searched[name] = page }
  }
}

fn Model.is_listed(self, name: Str) -> Bool { @withdrawn.has(name) or @tagged.has(name) }

fn Model.write(edit self, name: Name, text: Str, is_title: Bool) {
  @site[name.file] = Page { title: if is_title { text } else { "" }, text }
  tag = if @tagged_on_site.has(name.file) { "<meta name=robots content=noindex>" } else { "" }
  io.save(
    "site/{name.file}",
    if is_title { "<title>{text}</title>{tag}" } else { "{tag}<p>{text}" },
  )
}

// Takes the step in both the model and the real index.
fn Model.apply(edit self, step: Step) {
  match step {
    :write(name, letters) | :publish(name, letters) => @write(name, spell(letters), false)
    :retype(name, keys) => @write(name, type_out(keys), false)
    :retitle(name) => if @site.get(name.file) is some(page) {
      @write(name, page.text, is_title: page.title.is_empty())
    }
    :retag(name) | :publish_retag(name) => if @site.get(name.file) is some(page) {
      if @tagged_on_site.has(name.file) {
        _ = @tagged_on_site.swap_remove(name.file)
      } else {
        @tagged_on_site.add(name.file)
      }

      @write(name, page.text, is_title: not page.title.is_empty())
    }
    :delete(name) => {
      _ = @tagged_on_site.swap_remove(name.file)
      _ = @site.swap_remove(name.file)
      io.remove("site/{name.file}")
    }
    :update => {}
    :build => {
      summary = build("ix", "site")
      @refresh()
      expect summary == Summary { indexed: @searched.size }
    }
    :withdraw(name) if @searched.has(name.file) or @is_listed(name.file) => {
      expect withdraw("ix", only(name)).is_empty()
      _ = @searched.swap_remove(name.file)
      @withdrawn.add(name.file)
    }
    :withdraw(name) => expect withdraw("ix", only(name)) fails WrongName.not_indexed(_)
    :withdraw_ahead(name) => {
      is_known = @searched.has(name.file) or @is_listed(name.file)
      expect withdraw("ix", only(name), is_ahead: true)
        == if is_known { [] } else { only(name).keys() }
      _ = @searched.swap_remove(name.file)
      @withdrawn.add(name.file)
    }
    :restore(name) if @tagged.has(name.file) =>
      expect restore("ix", only(name)) fails WrongName.tagged(_)
    :restore(name) if @withdrawn.has(name.file) => {
      restore("ix", only(name))
      _ = @withdrawn.swap_remove(name.file)
    }
    :restore(name) => expect restore("ix", only(name)) fails WrongName.not_withdrawn(_)
    :merge(kept) => _ = merge("ix", kept)
  }

  if step is :update | :publish(_, _) | :retype(_, _) | :retitle(_) | :publish_retag(_) {
    before = copy @searched
    summary = update("ix", "site")
    @refresh()
    expect summary == Summary {
      indexed: @searched.count((name, page) => before.get(name) != page),
      removed: before.count((name, _) => not @searched.has(name)),
    }
  }
}

fn only(name: Name) -> Set<Text> { Set.of([copy name.file]) }

fn Model.check(self, phrases: [Text]) {
  (index, manifest) = folder.open_with_manifest("ix")
  expect manifest.withdrawn == @withdrawn and manifest.tagged == @tagged
  expect index.page_names() == @searched.keys().sorted()
  for name, page in @searched {
    expect index.read_page(index.locate(name) else panic("it's among the names")) == page
  }

  loose_index = folder.open_index("ix", :loose)
  rewritten = @searched.map((name, page) => (copy name, model.rewrite(page.text)))
  for phrase in phrases {
    check_search(
      index,
      phrase,
      @searched.map((name, page) => (copy name, model.scan(page.text, phrase))),
    )
    wanted = model.rewrite(phrase)
    expected = rewritten.map(((name, text)) => (copy name, model.scan(text, wanted)))
    check_search(loose_index, loose.rewrite(phrase).text, expected)
  }
}

fn check_search(index: Index, phrase: Str, expected: [(Text, List<Int>)]) {
  found =
    search.find_pages(index, phrase).map(hit => (copy hit.name, hit.starts.map(at => Int(at))))
  expect found.sorted() == expected.filter(((_, starts)) => not starts.is_empty()).sorted()
}

test "after any commands, a search finds what a scan of the newest pages does" (steps: List<Step>) {
  var state = Model {}
  for name in [Name.a, :b, :c] {
    io.make_folders("site")
    state.apply(:write(name, [:ko, :mai_ek, :sara_aa, :no, :ko]))
  }

  state.apply(:build)
  var phrases: List<Text> = ["ก", "ก่าน"]
  for step in steps {
    if step is :publish(_, letters) and not letters.is_empty() {
      phrases.push(spell(letters.last_items(4)))
    }

    if step is :retype(_, keys) and not type_out(keys.last_items(4)).is_empty() {
      phrases.push(type_out(keys.last_items(4)))
    }
  }

  for step in steps {
    state.apply(step)
    state.check(phrases)
  }
}

type Updates = Size where it <= 20

test "a merge needs only a few files open, however many it merges" (updates: Updates, kept: Kept) {
  io.make_folders("site")
  _ = build("ix", "site")
  for number in 0..updates {
    io.save("site/{number}.txt", "ฝน")
    _ = update("ix", "site")
  }

  always(() => Disk.open_count() <= 8, () => _ = merge("ix", kept))
  index = folder.open_index("ix")
  expect index.segments.size == min(updates, kept) + 1
  expect search.find_pages(index, "ฝน").size == updates
}

test "a file or folder that can't be read fails the command, and no page is lost" {
  io.make_folders("site/news")
  io.save("site/news/rain.txt", "ฝน")
  _ = build("ix", "site")
  closed: Path = each("site/news", "site/news/rain.txt")
  file_details.chmod(closed, 0)
  expect update("ix", "site") fails io.Error { reason: :denied, .. }
  expect build("ix", "site") fails io.Error { reason: :denied, .. }
  expect folder.open_index("ix").page_names() == ["news/rain.txt"]
}

test "a withdrawn page's file that can't be read fails nothing, and gives no warning" {
  io.make_folders("site")
  for name in ["closed.html", "unknown.html"] { io.save("site/{name}", "ฝน") }
  _ = build("ix", "site")
  _ = withdraw("ix", Set.of(["closed.html", "unknown.html"]))
  file_details.chmod("site/closed.html", 0)
  io.save("site/unknown.html", tis_620.encode("น้ำ"))
  expect update("ix", "site") == Summary {}
  expect build("ix", "site") == Summary {}
}
