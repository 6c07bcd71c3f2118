// Watches a tag's attributes, to know whether it's a <meta> refresh, whose `content` has an
// address.
import html
import ./refusal { Refusal }

pub type RefreshWatch {
  pub readonly http_equiv: Text? = none,  // in lower case
  has_early_content: Bool = false,        // whether `content` got a value before that was known
}

pub fn RefreshWatch.new() -> RefreshWatch { RefreshWatch {} }

pub fn RefreshWatch.is_refresh(self) -> Bool { @http_equiv == "refresh" }

// Notes that a value has gone into this attribute.
pub fn RefreshWatch.note_value(edit self, attribute: Str) {
  if attribute == "content" and @http_equiv is none { @has_early_content = true }
}

// Reads a whole attribute. Fails if it makes a refresh of a `content` that was escaped as plain.
pub fn RefreshWatch.read_attribute(edit self, tag: Str, name: Str, written: [u8]) fails Refusal {
  // A browser keeps the first of two attributes with one name.
  if tag != "meta" or name != "http-equiv" or @http_equiv is not none { return }
  @http_equiv = html.unescape_attribute(written.utf8_lossy()).lower_ascii()
  if @has_early_content and @is_refresh() { fail Refusal.before_refresh }
}
