// The rule for a noindex tag, by which a page keeps itself out of searches.
import html
import ./tidying { tidy }

const name_padding = ascii_set(" /")
const content_gaps = ascii_set(" /,;")

pub fn is_noindex(tag: html.Tag) -> Bool {
  tag.name == "meta"
    and tag.get("name") is some(name)
    and is_robots(name)
    and tag.get("content") is some(content)
    and forbids_indexing(content)
}

// Tidying lets any kind of space pad the word. But it also drops invisible characters, and
// ro&shy;bots is another name, so the word has to be whole before it's tidied too.
fn is_robots(name: Str) -> Bool {
  lower = name.lower_ascii()
  lower.contains("robots") and tidy(lower).trim_chars(name_padding) == "robots"
}

fn forbids_indexing(content: Str) -> Bool {
  // After a colon, none is a setting's value, as in "max-image-preview: none", so it joins that
  // word.
  words = tidy(content).lower_ascii().replace(": none", ":none")
  words.split_in(content_gaps).any(word => word is "noindex" | "none")
}
