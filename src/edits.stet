// The commands that change an index. Each claims what's its own to keep. The rules that bind them
// all, about the lists of withdrawn and tagged pages, are claimed by main.run.
import io
import ./folder { Editor }
import ./index as indexes { Index }
import ./segment { Contents, Page, Writer }
import ./site as sites
import ./versions { newest }

// What a command did. `unknown_encoding` names the pages that were left out for that reason.
pub data Summary { indexed: Size = 0, removed: Size = 0, unknown_encoding: List<Text> = [] }

// A name that was given to `withdraw` or `restore` is probably mistyped, or its page has a noindex
// tag.
pub type WrongName = not_indexed(Text) | not_withdrawn(Text) | impossible(Text) | tagged(Text)

// Replaces all of the index's segments with one, without reading them.
pub fn build(index_folder: Path, site: Path) -> Summary {
  // Each page that's searched afterwards came from a file that has just been read, and had no tag.
  claim before Writer.add_page(_, name, _) { sites.gave_page(name) }
  claim before folder.save_manifest(_, saved) { saved.files.size == 1 }

  // It reports success only if it has saved that index.
  claim if succeeds { folder.save_manifest returned _ }

  // A mistyped site shouldn't leave an empty index behind.
  _ = io.list_names(site)
  var editor = Editor.open_or_create(index_folder)
  files = sites.list_pages(site)
  var summary = Summary {}, tagged = Set<Text>()
  written = editor.write((edit writer) => {
    for file in files {
      reading = file.read(editor.manifest.withdrawn) else continue
      match reading {
        :page(page) => {
          writer.add_page(file.name, page)
          summary.indexed += 1
        }
        :tagged => tagged.add(file.name)
        :unknown_encoding => summary.unknown_encoding.push(file.name)
      }
    }
  })

  editor.manifest.tagged = tagged
  editor.commit(0, written)
  summary
}

// Adds a segment that has the pages whose title or text has changed, and hides those that have left
// the site or gained a noindex tag. A page whose encoding is now unknown is hidden too, since its
// old copy is out of date. A file that can't be read at all fails the update.
pub fn update(index_folder: Path, site: Path) -> Summary {
  // The older files are kept.
  claim before folder.save_manifest(_, saved) {
    last folder.read_manifest returned some(was)
      and if folder.write_segment called {
        folder.adds_a_file(was, saved)
      } else {
        saved.files == was.files
      }
  }

  // Each page that's searched afterwards came from a file that has just been read, and had no tag.
  claim before Writer.add_page(_, name, _) { sites.gave_page(name) }
  claim before Writer.finish(writer) {
    any Editor.open_index(_, _) returned index {
      every name: Text {
        newest(index.catalogs, name) is none or writer.gone.has(name) or sites.gave_page(name)
      }
    }
  }

  claim if succeeds and folder.write_segment never called {
    any Editor.open_index(_, _) returned index {
      every name: Text {
        newest(index.catalogs, name) is none or sites.gave_page(name)
      }
    }
  }

  // It reports success only if it has switched to any file that it wrote.
  claim if succeeds {
    folder.write_segment never called or folder.save_manifest returned _
  }

  var editor = Editor.open(index_folder)
  index = editor.open_index(:held)
  var changed = List<(Text, Page)>(), present = Set<Text>()
  var tagged = Set<Text>(), unknown_encoding = List<Text>()
  for file in sites.list_pages(site) {
    // main.run's claim that no withdrawn page is indexed rests on this too.
    invariant every (name, _) in changed {
      not editor.manifest.withdrawn.has(name) and present.has(name)
    }

    invariant every name in present { sites.gave_page(name) }

    reading = file.read(editor.manifest.withdrawn) else continue
    match take reading {
      :page(page) => {
        present.add(file.name)
        if not is_up_to_date(index, file.name, page) { changed.push((file.name, page)) }
      }
      :tagged => tagged.add(file.name)
      :unknown_encoding => unknown_encoding.push(file.name)
    }
  }

  have_tags_changed = tagged != editor.manifest.tagged
  editor.manifest.tagged = tagged
  removed = index.page_names().filter(name => not present.has(name))
  if not changed.is_empty() or not removed.is_empty() {
    written = editor.write((edit writer) => {
      for (name, page) in changed { writer.add_page(name, page) }
      hide_all(edit writer, removed)
    })

    editor.commit(index.segments.size, written)
  } else if have_tags_changed {
    editor.save_lists()
  }

  Summary { indexed: changed.size, removed: removed.size, unknown_encoding }
}

fn hide_all(edit writer: Writer, names: [Text]) {
  claim every name in names { writer.gone.has(name) }

  for name in names { writer.mark_gone(name) }
}

fn is_up_to_date(index: Index, name: Str, page: Page) -> Bool {
  claim every all: List<Contents> {
    if succeeds and index.holds(all) {
      result
        == (newest(index.catalogs, name) is some(location)
          and indexes.page_in(all, location) is some(stored)
          and stored.title == page.title
          and stored.text == page.text)
    }
  }

  index.locate(name) is some(location) and index.read_page(location) == page
}

// Hides the pages at once, and keeps later updates and builds from indexing them. Returns the
// names that were neither indexed nor withdrawn, which are refused unless `is_ahead`.
pub fn withdraw(index_folder: Path, names: Set<Text>, is_ahead: Bool = false) -> List<Text> {
  // A refusal changes nothing.
  claim if fails WrongName(_) {
    folder.write_segment never called and folder.save_manifest never called
  }

  // After a success, each name is on the list: either it was already, or a list that has it is
  // saved.
  claim before folder.save_manifest(_, saved) {
    every name in names { saved.withdrawn.has(name) }
  }

  claim if succeeds {
    if folder.save_manifest called {
      folder.save_manifest returned _
    } else {
      last folder.read_manifest returned found
        and every name in names { folder.is_withdrawn(found, name) }
    }
  }

  // The older files are kept.
  claim before folder.save_manifest(_, saved) {
    last folder.read_manifest returned found and folder.adds_a_file(found, saved)
  }

  // The new file stores no page, and hides each one that wasn't withdrawn already.
  claim Writer.add_page never called
  claim before Writer.finish(writer) {
    last folder.read_manifest returned found
      and every name in names { folder.is_withdrawn(found, name) or writer.gone.has(name) }
  }

  for name in names {
    if is_ahead and not sites.is_page_name(name) { fail WrongName.impossible(name) }
  }

  var editor = Editor.open(index_folder)
  index = editor.open_index(:held)
  fresh = names.difference(editor.manifest.withdrawn).keys()
  unknown =
    fresh.filter(name => index.locate(name) is none and not editor.manifest.tagged.has(name))
  if not is_ahead and unknown.first() is some(name) { fail WrongName.not_indexed(name) }
  if fresh.is_empty() { return unknown }
  written = editor.write((edit writer) => hide_all(edit writer, fresh))
  editor.manifest.withdrawn.extend(fresh)
  editor.commit(index.segments.size, written)
  unknown
}

// Lets the next update or build index the pages. Their old copies stay hidden.
pub fn restore(index_folder: Path, names: Set<Text>) {
  // A tagged page is never restored.
  claim before folder.save_manifest(_, _) {
    last folder.read_manifest returned some(was)
      and every name in names { not was.tagged.has(name) }
  }

  // It takes just these names off the withdrawn list, and changes no page.
  claim if succeeds { folder.save_manifest returned _ }
  claim before folder.save_manifest(_, saved) {
    last folder.read_manifest returned some(was) and saved.files == was.files and every name: Text {
      saved.withdrawn.has(name) == (was.withdrawn.has(name) and not names.has(name))
    }
  }

  var editor = Editor.open(index_folder)
  for name in names {
    if editor.manifest.tagged.has(name) { fail WrongName.tagged(name) }
    if not editor.manifest.withdrawn.has(name) { fail WrongName.not_withdrawn(name) }
  }

  editor.manifest.withdrawn = editor.manifest.withdrawn.difference(names)
  editor.save_lists()
}

// Replaces all but the oldest `kept` segments with one, and returns how many it merged. The lists
// are made again from the stored text, so the result is what a build of those pages would write.
pub fn merge(index_folder: Path, kept: Size) -> Size {
  // The index has the same pages afterwards, each as its newest copy was.
  claim before Editor.commit(_, count, _) { count == kept }
  claim before Writer.finish(writer) {
    any Editor.open_index(_, _) returned index {
      can_replace(writer, index, kept) and every all: List<Contents> {
        if index.holds(all) { has_newest_copies(writer, index, all) }
      }
    }
  }

  editor = Editor.open(index_folder)
  index = editor.open_index(:reopened)
  count = index.segments.size - kept
  if count < 2 { return 0 }

  written = editor.write((edit writer) => write_merged(edit writer, index, kept))
  editor.commit(kept, written)
  count
}

// Whether the same pages would be searched, with this segment in place of all but the oldest
// `kept`.
spec fn can_replace(writer: Writer, index: Index, kept: Size) -> Bool {
  kept <= index.catalogs.size and every name: Text {
    if writer.gone.has(name) {
      newest(index.catalogs, name) is none
    } else if writer.stores(name) {
      newest(index.catalogs, name) is not none
    } else {
      newest(index.catalogs, name) == newest(index.catalogs[..kept], name)
    }
  }
}

// Whether each page of the segment has the title and text of that page's newest copy.
spec fn has_newest_copies(writer: Writer, index: Index, all: [Contents]) -> Bool {
  every n, entry in writer.pages {
    newest(index.catalogs, entry.name) is some(location)
      and indexes.page_in(all, location) == writer.added.get(n)
  }
}

fn write_merged(edit writer: Writer, index: Index, kept: Size) {
  require kept <= index.catalogs.size

  claim if succeeds and (old writer).is_empty() {
    can_replace(writer, index, kept) and every all: List<Contents> {
      if index.holds(all) { has_newest_copies(writer, index, all) }
    }
  }

  catalog = versions.merged(index.catalogs, kept)
  names = catalog.keys().sorted()
  for n, name in names {
    invariant if (old writer).is_empty() {
      every other: Text {
        writer.gone.has(other) == (names[..n].has(other) and catalog.get(other) is some(:gone))
          and writer.stores(other)
            == (names[..n].has(other) and catalog.get(other) is some(:stored(_)))
      }
    }

    invariant every all: List<Contents> {
      if (old writer).is_empty() and index.holds(all) { has_newest_copies(writer, index, all) }
    }

    prove newest(index.catalogs[..kept] + [catalog], name) == newest(index.catalogs, name)
    match catalog[name] {
      :stored(location) => writer.add_page(name, index.read_page(location))
      :gone => writer.mark_gone(name)
    }
  }

  prove every name: Text { names.has(name) == catalog.has(name) }
  prove every name: Text {
    match catalog.get(name) {
      some(:gone) => newest(index.catalogs, name) is none
      some(:stored(_)) => newest(index.catalogs, name) is not none
      none => newest(index.catalogs, name) == newest(index.catalogs[..kept], name)
    }
  } by {
    prove newest(index.catalogs[..kept] + [catalog], name) == newest(index.catalogs, name)
  }
}
