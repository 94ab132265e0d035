// Turns a file of the site into the text that a reader sees, which is what's searched.
import html/appearance
import ./charsets
import ./formats { Format }
import ./robots
import ./segment { Page }
import ./tidying { tidy }
import ./tokens

// What a file gives the index: a page, or the reason why it has none.
pub type Reading =
  | page(Page)
  | tagged            // It has a noindex tag, which asks for it to be kept out of searches.
  | unknown_encoding  // It isn't UTF-8, or valid in another encoding that it names.

pub fn reading_of(contents: [u8], format: Format) -> Reading {
  source = charsets.decode(contents, format) else return :unknown_encoding
  match format {
    :html => read_html(source)
    :plain => :page(Page { title: "", text: tidy(source) })
  }
}

fn read_html(source: Str) -> Reading {
  var title = "", text = "", is_in_title = false, is_tagged = false
  tokens.each_token(source, (token, is_shown) => match token {
    :start(tag) => {
      if is_shown and robots.is_noindex(tag) { is_tagged = true }
      is_in_title = tag.name == "title" and not tag.foreign and title.is_empty()
      if is_shown and separates_words(tag.name) { text.push(' ') }
    }
    :end(name) => {
      is_in_title = false
      if is_shown and separates_words(name) { text.push(' ') }
    }
    :text(run) if is_shown => {
      text.add(run)
      if is_in_title { title.add(run) }
    }
    :text(_) | :comment(_) => {}
  })

  if is_tagged { :tagged } else { :page(Page { title: tidy(title), text: tidy(text) }) }
}

fn separates_words(element: Str) -> Bool {
  element == "title" or appearance.separates_words(element)
}
