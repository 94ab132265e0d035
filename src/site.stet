// The folder of plain files that's being indexed.
import io
import ./extract { Reading }
import ./formats { Format, format_of }

// `name` is the path below the site's folder, such as news/2570.html.
pub data PageFile { name: Text, path: Path, format: Format }

// Lists the pages by name. Links and names that start with a dot are passed over.
pub fn list_pages(site: Path) -> List<PageFile> {
  io.walk(site, name => not is_hidden(name)).filter_map(entry => {
    if entry.stat.kind != :file or is_hidden(entry.name) { return none }
    PageFile { name: entry.name, path: entry.path, format: try format_of(entry.name) }
  })
}

// Whether a site could have a page of this name.
pub fn is_page_name(name: Str) -> Bool {
  not name.split('/').has("") and not is_hidden(name) and format_of(name) is not none
}

fn is_hidden(name: Str) -> Bool { name.starts_with(".") or name.contains("/.") }

// Whether a file of this name has been read, and gave a page.
pub spec fn gave_page(name: Str) -> Bool {
  any PageFile.read(file, _) returned some(:page(_)) { file.name == name }
}

// Returns none for a page that's withdrawn by hand, unless it's tagged too.
pub fn PageFile.read(self, withdrawn: Set<Text>) -> Reading? {
  claim if succeeds and extract.reading_of returned :tagged { result is some(:tagged) }
  claim if succeeds and result is some(:page(_)) { not withdrawn.has(@name) }

  if not withdrawn.has(@name) { return extract.reading_of(io.read(@path), @format) }
  if @format is :plain { return none }

  // A withdrawn page stays out whatever its file has, so one that can't be read stops nothing.
  contents = io.read(@path) catch _ { return none }
  if extract.reading_of(contents, @format) is :tagged { :tagged } else { none }
}
