import system { FakeDisk }
import ./folder
import ./model { Letter, spell }
import ./search

with Fs, Disk, FileInfo, FileControl = FakeDisk.new()

table Name | file: Str {
  a        | "a.txt"
  b        | "b.txt"
  c        | "c.txt"
}

type Step =
  | write(Name, List<Letter>)
  | publish(Name, List<Letter>)  // a write and then an update
  | delete(Name)
  | update
  | build
  | withdraw(Name)
  | restore(Name)
  | merge(kept: Kept)

type Kept = Size where it <= 2

// What the webmaster believes: the files on the site, and the text that's searched.
type Model {
  site: Map<Text, Text> = Map(),
  searched: Map<Text, Text> = Map(),
  withdrawn: Set<Text> = Set(),
}

fn Model.refresh(edit self) {
  @searched = Map()
  for name, text in @site {
    if not @withdrawn.has(name) { @searched[name] = text }
  }
}

// Takes the step in both the model and the real index.
fn Model.apply(edit self, step: Step) {
  match step {
    :write(name, letters) | :publish(name, letters) => {
      @site[name.file] = spell(letters)
      io.save("site/{name.file}", spell(letters))
    }
    :delete(name) => {
      _ = @site.swap_remove(name.file)
      io.remove("site/{name.file}")
    }
    :update => {}
    :build => {
      _ = build("ix", "site")
      @refresh()
    }
    :withdraw(name) if @searched.has(name.file) or @withdrawn.has(name.file) => {
      withdraw("ix", only(name))
      _ = @searched.swap_remove(name.file)
      @withdrawn.add(name.file)
    }
    :withdraw(name) => expect withdraw("ix", only(name)) fails WrongName.not_indexed(_)
    :restore(name) if @withdrawn.has(name.file) => {
      restore("ix", only(name))
      _ = @withdrawn.swap_remove(name.file)
    }
    :restore(name) => expect restore("ix", only(name)) fails WrongName.not_withdrawn(_)
    :merge(kept) => _ = merge("ix", kept)
  }

  if step is :update | :publish(_, _) {
    _ = update("ix", "site")
    @refresh()
  }
}

fn only(name: Name) -> Set<Text> { Set.of([copy name.file]) }

fn Model.check(self, phrases: [Text]) {
  index = folder.open_index("ix")
  expect index.page_names() == @searched.keys().sorted()
  for phrase in phrases {
    expected = @searched.map((name, text) => (copy name, model.scan(text, phrase)))
    found =
      search.find_pages(index, phrase).map(hit => (copy hit.name, hit.starts.map(at => Int(at))))
    expect found.sorted() == expected.filter(((_, starts)) => not starts.is_empty()).sorted()
  }
}

test "after any commands, a search finds what a scan of the newest pages does" (steps: List<Step>) {
  var state = Model {}
  for name in Name.all {
    io.make_folders("site")
    state.apply(:write(name, [:ko, :mai_ek, :sara_aa, :no, :ko]))
  }

  state.apply(:build)
  var phrases: List<Text> = ["ก", "ก่าน"]
  for step in steps {
    if step is :publish(_, letters) and not letters.is_empty() {
      phrases.push(spell(letters.last_items(4)))
    }
  }

  for step in steps {
    state.apply(step)
    state.check(phrases)
  }
}
