// Judges a whole link once its attribute has ended. Judging each value alone would miss a scheme
// that is put together from several, or from a value and the template's text after it.
import html
import ./refusal { Refusal }

const scheme_bytes = ascii_set_where(c => c is 'a'..='z' | 'A'..='Z' | '0'..='9' | '+' | '-' | '.')

// Whether a browser takes this attribute's value for an address, and not for code to run or show.
pub spec fn is_harmless(written: [u8]) -> Bool {
  if written.size > 1 << 48 { return false }  // No page is that long.
  if as_browser_reads(written) returns link {
    return not begins_with(link.bytes, "javascript:")
      and not begins_with(link.bytes, "vbscript:")
      and not begins_with(link.bytes, "data:")
  }

  false
}

spec fn begins_with(link: [u8], lower: [u8]) -> Bool {
  link.size >= lower.size and every i in 0..lower.size { link[i].lower_ascii() == lower[i] }
}

// `written` is the attribute's value as it is in the page, and its first `fixed_size` bytes are
// those that came before any data.
pub fn check_link(written: [u8], fixed_size: Size) fails Refusal {
  claim if succeeds { is_harmless(written) }

  link = as_browser_reads(written)
  fixed = as_browser_reads(written[..fixed_size])
  if scheme_of(link) is some(scheme) {
    is_allowed = if scheme_of(fixed) is none {
      data_may_choose(scheme)
    } else {
      not is_code(scheme)
    }

    if not is_allowed { fail Refusal.unsafe_scheme(scheme) }
  }

  // An empty value at the start of `/…/…` would make what follows the name of a host.
  if fixed == "/" and link.starts_with("//") { fail Refusal.leaves_site(link) }
}

// Whether a value that follows `before` in a link would move to another folder. No escape helps,
// since a browser reads `%2E` as a dot.
pub fn leaves_folder(before: [u8], value: [u8]) -> Bool {
  if value is not ['.'] | ['.', '.'] or not before.ends_with("/") { return false }
  link = as_browser_reads(before)
  not link.has('?') and not link.has('#')
}

fn data_may_choose(scheme: Str) -> Bool { scheme is "http" | "https" | "mailto" | "tel" }

// Whether the rest of such a link is a script or a document, which no escape makes safe.
fn is_code(scheme: Str) -> Bool { scheme is "javascript" | "vbscript" | "data" }

// A browser ignores spaces and control characters before a link, and tabs and line breaks in it.
fn as_browser_reads(written: [u8]) -> Text {
  var link = ""
  for char in html.unescape_attribute(written.utf8_lossy()).chars {
    is_ignored = char is '\t' | '\n' | '\r' or (link.is_empty() and char <= ' ')
    if not is_ignored { link.push_char(char) }
  }

  link
}

fn scheme_of(link: Str) -> Text? {
  claim if begins_with(link.bytes, "javascript:") { result == "javascript" }
  claim if begins_with(link.bytes, "vbscript:") { result == "vbscript" }
  claim if begins_with(link.bytes, "data:") { result == "data" }

  end = link.skip(0, scheme_bytes)
  if link.get(end) == ':' and link[0].is_letter() { link[..end].lower_ascii() } else { none }
}
