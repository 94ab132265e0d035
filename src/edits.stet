// The commands that change an index.
import io
import ./folder { Editor }
import ./site as sites

// What a command did. `unreadable` names the pages that were left out for their encoding.
pub data Summary { indexed: Size = 0, unreadable: List<Text> = [] }

// Replaces all of the index's segments with one, without reading them.
pub fn build(index: Path, site: Path) -> Summary {
  // A mistyped site shouldn't leave an empty index behind.
  _ = io.list_names(site)
  editor = Editor.open_or_create(index)
  var summary = Summary {}
  editor.commit(0, (edit writer) => {
    for file in sites.list_pages(site) {
      if file.read() is some(page) {
        writer.add_page(file.name, page)
        summary.indexed += 1
      } else {
        summary.unreadable.push(file.name)
      }
    }
  })

  summary
}
