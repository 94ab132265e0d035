// The kinds of file that are pages.

pub type Format = html | plain

// Returns none if a file of this name isn't a page.
pub fn format_of(name: Str) -> Format? {
  (_, extension) = name.cut_last('.')
  match (try extension).lower_ascii() {
    "html" | "htm" => :html
    "txt" => :plain
    else => none
  }
}
