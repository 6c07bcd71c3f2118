// Helpers that put attributes and JSON strings together from scraps of markup and data.
import html
import ./origin { Problem }
import ./rendering { page_of }

// A run of text, and whether it comes from the data.
pub type Scrap = (Str, Bool)

pub fn scraps_of(markup: [Str], values: [Str]) -> List<Scrap> {
  markup.map(text => (text, false)) + values.map(text => (text, true))
}

// Calls `check` with every sequence that has `start`, and then up to `size` of the scraps.
pub fn for_each_sequence(start: [Scrap], scraps: [Scrap], size: Int, check: fn([Scrap])) {
  check(start)
  if size == 0 { return }
  for scrap in scraps { for_each_sequence(start + [scrap], scraps, size - 1, check) }
}

// The template's text as a browser decodes it, with a `$` for each value.
pub fn pattern_of(scraps: [Scrap]) -> Text {
  html.unescape_attribute(
    scraps.map(((text, is_data)) => if is_data { "$" } else { text }).join("")
  )
}

pub fn source_of(scraps: [Scrap]) -> Text {
  scraps.map(((text, is_data)) => if is_data { "\{\{ \"{text}\" }}" } else { copy text }).join("")
}

// Renders a tag that ends with an attribute, and returns what a browser reads from that, or none if
// it's refused.
pub fn attribute_from(opening: Str, source: Str) -> Text? {
  page = page_of([("page", "{opening}=\"{source}\">")], `{}`) catch Problem(_) { return none }
  tokens = html.tokens(page.bytes.utf8_lossy())
  [:start(tag)] = tokens else panic("the page is one tag")
  tag.attributes[tag.attributes.size - 1].1
}
