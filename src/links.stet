// Judges a whole link once its attribute has ended. Judging each value alone would miss a scheme
// that is put together from several, or from a value and the template's text after it.
import html
import ./escape { Place }
import ./refusal { Refusal }
import ./whitespace { is_ignored_around_link, is_ignored_in_link }

const scheme_bytes = ascii_set_where(c => c is 'a'..='z' | 'A'..='Z' | '0'..='9' | '+' | '-' | '.')
const slashes = ascii_set("/\\")  // A browser reads a backslash as a slash.
const host_ends = ascii_set("/\\?#")

// Whether a browser takes this link for an address, and not for code to run or show.
pub spec fn is_harmless(written: [u8]) -> Bool {
  if written.size > 1 << 48 { return false }  // No page is that long.
  if as_browser_reads(written) returns link {
    return not begins_with(link.bytes, "javascript:")
      and not begins_with(link.bytes, "vbscript:")
      and not begins_with(link.bytes, "data:")
  }

  false
}

spec fn begins_with(link: [u8], lower: [u8]) -> Bool {
  link.size >= lower.size and every i in 0..lower.size { link[i].lower_ascii() == lower[i] }
}

// Where a value is in its link or attribute, and how it was escaped.
pub data LinkValue { start: Size, end: Size, place: Place }

// `written` is the link as it is in the page. It holds at least one value.
pub fn check_link(written: [u8], values: [LinkValue]) fails Refusal {
  claim if succeeds { is_harmless(written) }

  check_scheme(written, values[0].start)
  check_destination(written, values)
}

// The first `fixed_size` bytes are those that came before any data.
fn check_scheme(written: [u8], fixed_size: Size) fails Refusal {
  claim if succeeds { is_harmless(written) }

  link = as_browser_reads(written)
  fixed = as_browser_reads(written[..fixed_size])
  if scheme_of(link) is some(scheme) {
    is_allowed = if scheme_of(fixed) is none {
      data_may_choose(scheme)
    } else {
      not is_code(scheme)
    }

    if not is_allowed { fail Refusal.unsafe_scheme(scheme) }
  }
}

// Fails if the values lead a link away from where the template points it. No escape helps, since a
// value can do that by being empty, and a browser reads `%2E` as a dot.
fn check_destination(written: [u8], values: [LinkValue]) fails Refusal {
  link = DecodedLink.new(written, values)
  if link.leaves_site() { fail Refusal.leaves_site(link.text) }
  if link.lengthens_host() { fail Refusal.lengthens_host }
  if link.leaves_folder() { fail Refusal.leaves_folder }
}

// A link as a browser reads it, and where each value is in that.
type DecodedLink { text: Text, values: List<LinkValue> }

// No value follows an unfinished character reference, so the runs between them decode separately.
fn DecodedLink.new(written: [u8], values: [LinkValue]) -> DecodedLink {
  var link = DecodedLink { text: "", values: [] }, start = 0
  for value in values {
    add_as_browser_reads(edit link.text, written[start..value.start])
    value_start = link.text.size
    add_as_browser_reads(edit link.text, written[value.start..value.end])
    link.values.push(LinkValue { ..value, start: value_start, end: link.text.size })
    start = value.end
  }

  add_as_browser_reads(edit link.text, written[start..])

  last = link.text.bytes.find_last_where(byte => not is_ignored_around_link(Char(byte)))
  size = if last is some(index) { index + 1 } else { 0 }
  link.text.truncate(size)
  for edit value in link.values {
    value.start = min(value.start, size)
    value.end = min(value.end, size)
  }

  link
}

// The scheme, which is empty if there is none, and where the rest of the link begins.
fn DecodedLink.scheme(self) -> (Text, Size) {
  scheme = scheme_of(@text) else return ("", 0)
  (scheme, scheme.size + 1)
}

// Whether a value ends just before one of the slashes that come before a host. That is then a host
// though the template wrote it as a path, unless the template wrote all of a `//` itself.
fn DecodedLink.leaves_site(self) -> Bool {
  (scheme, start) = @scheme()
  end = @text.skip(start, slashes)
  has_lone_slash = end == start + 1 and always_has_host(scheme)
  @values.any(value => start < value.end < end or (has_lone_slash and value.end == start))
}

// Where a link's host is. The port, with its colon, is from `end` to `port_end`.
data Host { start: Size, end: Size, port_end: Size }

fn DecodedLink.host(self) -> Host? {
  var start = try @after_host_slashes()
  port_end = if @text[start..].find_in(host_ends) is some(size) { start + size } else { @text.size }
  if @text[start..port_end].find_last('@') is some(user_size) { start += user_size + 1 }

  // The colons in an IPv6 address, which is in brackets, don't begin a port.
  bracket = start + (@text[start..port_end].find(']') else 0)
  Host { start, end: bracket + @text[bracket..port_end].find_or_end(':'), port_end }
}

fn DecodedLink.after_host_slashes(self) -> Size? {
  (scheme, start) = @scheme()
  end = @text.skip(start, slashes)
  has_host = if scheme.is_empty() { end >= 2 } else { always_has_host(scheme) or end == start + 2 }
  if has_host { end } else { none }
}

// A host follows two slashes, but after these schemes a browser takes any number, even none.
fn always_has_host(scheme: Str) -> Bool { scheme is "http" | "https" | "ftp" | "ws" | "wss" }

// Whether a value continues a name or a number in the host or the port, after the last dot that
// the template put in the host.
fn DecodedLink.lengthens_host(self) -> Bool {
  host = @host() else return false
  var markup_end = host.end
  for value in reverse @values {
    if value.start <= host.start { break }
    if value.end < markup_end and @text[value.end..markup_end].has('.') { break }
    if value.start < min(value.end, host.port_end) and is_in_name(@text[value.start - 1]) {
      return true
    }

    markup_end = min(markup_end, value.start)
  }

  false
}

// A host can be in any alphabet, so all that isn't ASCII counts as a letter.
fn is_in_name(byte: u8) -> Bool { byte.is_letter() or byte.is_digit() or byte >= 0x80 }

// Whether a `.` or `..` in the path holds a value that should be only a part of the link.
fn DecodedLink.leaves_folder(self) -> Bool {
  part_ends = Set.of(@values.filter(value => value.place is :link_part).map(value => value.end))

  // In `https:..`, a browser may read the rest as a relative link.
  (scheme, after_scheme) = @scheme()
  var start = if scheme is "http" | "https" { after_scheme } else { 0 }
  for name in @text[start..].cut('?').0.cut('#').0.split_in(slashes) {
    if is_dots(name) {
      for at in start..=start + name.size {
        if part_ends.has(at) { return true }
      }
    }

    start += name.size + 1
  }

  false
}

fn is_dots(name: Str) -> Bool { name.lower_ascii().replace("%2e", ".") is "." | ".." }

fn data_may_choose(scheme: Str) -> Bool { scheme is "http" | "https" | "mailto" | "tel" }

// Whether the rest of such a link is a script or a document, which no escape makes safe.
fn is_code(scheme: Str) -> Bool { scheme is "javascript" | "vbscript" | "data" }

fn as_browser_reads(written: [u8]) -> Text {
  var link = ""
  add_as_browser_reads(edit link, written)
  link
}

// A browser ignores spaces and control characters before a link, and tabs and line breaks in it.
fn add_as_browser_reads(edit link: Text, written: [u8]) {
  for char in html.unescape_attribute(written.utf8_lossy()).chars {
    is_ignored = is_ignored_in_link(char) or (link.is_empty() and is_ignored_around_link(char))
    if not is_ignored { link.push_char(char) }
  }
}

fn scheme_of(link: Str) -> Text? {
  claim if begins_with(link.bytes, "javascript:") { result == "javascript" }
  claim if begins_with(link.bytes, "vbscript:") { result == "vbscript" }
  claim if begins_with(link.bytes, "data:") { result == "data" }

  end = link.skip(0, scheme_bytes)
  if link.get(end) == ':' and link[0].is_letter() { link[..end].lower_ascii() } else { none }
}
