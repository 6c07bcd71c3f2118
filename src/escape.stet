// How a value is written in each place that can hold one.
import ./json_string { Hazards, escape_json, escaped_json, json_reads_back, string_contents }
import ./whitespace { whitespace }

pub type Place =
  | text
  | first_text  // directly after a start tag such as <pre>
  | attribute
  | whole_link
  | link_part
  | json_string(Frozen<Hazards>)

pub fn Place.description(self) -> Str {
  match self {
    :text | :first_text => "text"
    :attribute => "an attribute"
    :whole_link => "a link"
    :link_part => "part of a link"
    :json_string(_) => "part of a JSON string"
  }
}

// Whether the byte could begin or end a tag, or an attribute's value. ESC counts, since it makes a
// browser that takes the page for ISO-2022-JP read the template's next quotes as other characters.
spec fn is_markup(byte: u8) -> Bool { byte is '<' | '>' | '"' | '\'' | 0x1b }

// Whether a value may add the byte. A script has no tags or attributes, and the proofs in
// json_string.stet are about what matters there.
pub spec fn is_allowed(place: Place, byte: u8) -> Bool {
  if place is :json_string(_) { byte >= 0x20 } else { not is_markup(byte) }
}

// Whether the byte has no special meaning in any part of a link.
fn is_unreserved(byte: u8) -> Bool {
  byte is 'a'..='z' | 'A'..='Z' | '0'..='9' | '-' | '.' | '_' | '~'
}

// Whether the byte separates the parts of a link. `%` is here so that a link which is already
// encoded isn't encoded again.
fn is_link_punctuation(byte: u8) -> Bool {
  byte is ':' | '/' | '?' | '#' | '[' | ']' | '@' | '%'
    or byte is '!' | '$' | '&' | '\'' | '(' | ')' | '*' | '+' | ',' | ';' | '='
}

fn needs_percent(place: Place, byte: u8) -> Bool {
  match place {
    :text | :first_text | :attribute | :json_string(_) => false
    :whole_link => not is_unreserved(byte) and not is_link_punctuation(byte)
    :link_part => not is_unreserved(byte)
  }
}

// Percent escapes are in capitals, as in `%2F`, and JSON's aren't.
fn upper_hex_digit(digit: u8) -> u8 {
  require digit < 16

  if digit < 10 { '0' + digit } else { 'A' + (digit - 10) }
}

fn add_byte(edit out: List<u8>, place: Place, byte: u8) {
  claim out == old out + spelling(place, byte)

  if needs_percent(place, byte) {
    out.extend(['%', upper_hex_digit(byte / 16), upper_hex_digit(byte % 16)])
    return
  }

  match byte {
    '&' => out.extend("&amp;")
    '<' => out.extend("&lt;")
    '>' => out.extend("&gt;")
    '"' => out.extend("&quot;")
    '\'' => out.extend("&#39;")
    0x1b => out.extend("&#27;")
    else => out.push(byte)
  }
}

// A pasted address often has whitespace at its ends, which a browser would ignore.
pub fn without_padding(place: Place, value: [u8]) -> [u8] {
  if place is :whole_link { value.trim_chars(whitespace) } else { value }
}

pub fn escape(place: Place, value: [u8]) -> List<u8> {
  claim result == escaped(place, value)
  claim every byte in result { is_allowed(place, byte) }

  // Part of a link can't start another part, such as a folder, a query or a second parameter.
  claim if place is :link_part {
    every byte in result { byte is not ':' | '/' | '\\' | '?' | '#' | '&' | '=' | '@' }
  }

  // Nor can a value end one of a list's addresses, or part of a link add a comma to one.
  claim if place is :whole_link | :link_part {
    every byte in result { not byte.is_space() }
  }

  claim if place is :link_part {
    every byte in result { byte != ',' }
  }

  if place is :json_string(hazards) { return escape_json(hazards.value, value) }

  // A browser drops a line break that comes first in a <pre>, so it's given one of its own to drop.
  var out = List<u8>()
  if place is :first_text and value is ['\n' | '\r', ..] { out.push('\n') }
  for byte in value { add_byte(edit out, place, byte) }

  out
}

spec fn spelling(place: Place, byte: u8) -> [u8] {
  if needs_percent(place, byte) {
    return ['%', upper_hex_digit(byte / 16), upper_hex_digit(byte % 16)]
  }

  match byte {
    '&' => "&amp;".bytes
    '<' => "&lt;".bytes
    '>' => "&gt;".bytes
    '"' => "&quot;".bytes
    '\'' => "&#39;".bytes
    0x1b => "&#27;".bytes
    else => [byte]
  }
}

// What a value adds to the page. Only one that begins a link loses anything.
pub spec fn written_value(place: Place, value: [u8]) -> [u8] {
  if place is not :whole_link { return escaped(place, value) }
  escaped(place, value.trim_chars(ascii_set(" \t\n\r")))
}

pub spec fn escaped(place: Place, value: [u8]) -> [u8] {
  claim result.is_empty() == value.is_empty()
  claim every byte in result { is_allowed(place, byte) }
  claim if place is :link_part {
    every byte in result { byte is not ':' | '/' | '\\' | '?' | '#' | '&' | '=' | '@' }
  }

  if place is :json_string(hazards) { return escaped_json(hazards.value, value) }
  if place is :first_text and value is ['\n' | '\r', ..] { return ['\n'] + spelled(place, value) }
  spelled(place, value)
}

spec fn spelled(place: Place, value: [u8]) -> [u8] {
  claim result.is_empty() == value.is_empty()
  claim every byte in result { not is_markup(byte) }
  claim if place is :link_part {
    every byte in result { byte is not ':' | '/' | '\\' | '?' | '#' | '&' | '=' | '@' }
  }

  last = value.last() else return []
  spelled(place, value[..value.size - 1]) + spelling(place, last)
}

// What a browser reads from text or an attribute, for the references that `escape` writes.
spec fn without_references(page: [u8]) -> [u8] {
  match page {
    [] => []
    ['&', 'a', 'm', 'p', ';', ..] => ['&'] + without_references(page[5..])
    ['&', 'l', 't', ';', ..] => ['<'] + without_references(page[4..])
    ['&', 'g', 't', ';', ..] => ['>'] + without_references(page[4..])
    ['&', 'q', 'u', 'o', 't', ';', ..] => ['"'] + without_references(page[6..])
    ['&', '#', '3', '9', ';', ..] => ['\''] + without_references(page[5..])
    ['&', '#', '2', '7', ';', ..] => [0x1b] + without_references(page[5..])
    [first, ..] => [first] + without_references(page[1..])
  }
}

// What a browser keeps of the text that directly follows a start tag such as <pre>.
spec fn without_first_line_break(page: [u8]) -> [u8] {
  match page {
    ['\r', '\n', ..] => page[2..]
    ['\r' | '\n', ..] => page[1..]
    else => page
  }
}

// What a server reads from one part of a link.
spec fn without_percents(part: [u8]) -> [u8] {
  first = part.first() else return []
  if part is ['%', high, low, ..]
      and upper_hex_value(high) is some(h)
      and upper_hex_value(low) is some(l) {
    return [h * 16 + l] + without_percents(part[3..])
  }

  [first] + without_percents(part[1..])
}

spec fn upper_hex_value(digit: u8) -> u8? {
  match digit {
    '0'..='9' => digit - '0'
    'A'..='F' => digit - 'A' + 10
    else => none
  }
}

// A value is escaped exactly once: decoding it once gives the value back.
pub proof fn reads_back(value: [u8]) {
  claim without_references(escaped(:text, value)) == value
  claim without_references(without_first_line_break(escaped(:first_text, value))) == value
  claim without_references(escaped(:attribute, value)) == value
  claim without_percents(escaped(:link_part, value)) == value

  references_read_back(:text, value, [])
  references_read_back(:first_text, value, [])
  references_read_back(:attribute, value, [])
  percents_read_back(value, [])
}

// A JSON reader finds the value, and then reads what follows as it would have without it.
pub proof fn reads_back_in_json(place: Place, value: [u8], after: [u8]) {
  require place is :json_string(_)
  claim string_contents(escaped(place, value) + after) == value + string_contents(after)

  if place is :json_string(hazards) { json_reads_back(hazards.value, value, true, after) }
}

proof fn references_read_back(place: Place, value: [u8], rest: [u8]) {
  require place is :text | :first_text | :attribute
  claim without_references(spelled(place, value) + rest) == value + without_references(rest)

  if value.last() is some(last) {
    references_read_back(place, value[..value.size - 1], spelling(place, last) + rest)
  }
}

proof fn percents_read_back(value: [u8], rest: [u8]) {
  claim without_percents(escaped(:link_part, value) + rest) == value + without_percents(rest)

  if value.last() is some(last) {
    percents_read_back(value[..value.size - 1], spelling(:link_part, last) + rest)
  }
}
