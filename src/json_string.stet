// How a value is written between the quotes of a JSON string, in a script.
import ./json_script { JsonStage }

// What a browser may look for in a script, in capitals or not. It knows nothing of JSON's strings.
pub table Marker | text: Str {
  script_end     | "</script"
  comment_start  | "<!--"
  script_start   | "<script"
  comment_end    | "-->"
  noscript_end   | "</noscript"
  tag            | "<"
  reference      | "&"
}

// The markers that count where a value lands, and the script's last few bytes before it.
pub data Hazards { markers: List<Marker>, before: List<u8> }

pub const longest_marker = Marker.all.map(marker => marker.text.size).max() else 0

pub fn Hazards.new(take markers: List<Marker>, script: [u8]) -> Hazards {
  Hazards { markers, before: script.last_items(longest_marker) }
}

// Whether the text begins with what is wanted, or could with the right bytes after it.
fn could_begin_with(text: [u8], wanted: [u8]) -> Bool {
  claim result == agree(text, wanted)

  size = min(text.size, wanted.size)
  text[..size].equals_no_case_ascii(wanted[..size])
}

// Whether `before` ends with some of the marker, and the text could be the rest.
fn could_go_on(before: [u8], text: [u8], marker: [u8]) -> Bool {
  claim result == goes_on(before, text, marker)

  for size in 1..marker.size + 1 {
    is_begun = before.last_items(size).equals_no_case_ascii(marker[..size])
    if is_begun and could_begin_with(text, marker[size..]) { return true }
  }

  false
}

// Whether the value's byte at this index could be its first one in a marker.
fn Hazards.is_at(self, value: [u8], at: Size) -> Bool {
  require at < value.size
  claim result == (@may_begin(value[at..]) or (at == 0 and @may_go_on(value)))

  @markers.any(marker => could_begin_with(value[at..], marker.text))
    or (at == 0 and @markers.any(marker => could_go_on(@before, value, marker.text)))
}

// JSON's escapes are in lower case, as in `\u003c`, and a link's aren't.
fn lower_hex_digit(digit: u8) -> u8 {
  require digit < 16

  if digit < 10 { '0' + digit } else { 'a' + (digit - 10) }
}

fn add_byte(edit out: List<u8>, byte: u8, is_hazard: Bool) {
  claim out == old out + spelling(byte, is_hazard)

  match byte {
    '"' | '\\' => out.extend(['\\', byte])
    '\n' => out.extend(`\n`)
    '\r' => out.extend(`\r`)
    '\t' => out.extend(`\t`)
    _ if byte < 0x20 or (byte < 0x80 and is_hazard) =>
      out.extend(['\\', 'u', '0', '0', lower_hex_digit(byte / 16), lower_hex_digit(byte % 16)])
    else => out.push(byte)
  }
}

pub fn escape_json(hazards: Hazards, value: [u8]) -> List<u8> {
  claim result == escaped_json(hazards, value)

  var out = List<u8>()
  for at, byte in value {
    invariant out + spelled(hazards, value[at..], at == 0) == escaped_json(hazards, value)

    add_byte(edit out, byte, hazards.is_at(value, at))
  }

  out
}

// Whether the two are the same as far as both go, in capitals or not.
spec fn agree(text: [u8], wanted: [u8]) -> Bool {
  every i in 0..min(text.size, wanted.size) { text[i].lower_ascii() == wanted[i].lower_ascii() }
}

pub spec fn ends_in(text: [u8], end: [u8]) -> Bool {
  end.size <= text.size and agree(text[text.size - end.size..], end)
}

spec fn Hazards.may_begin(self, text: [u8]) -> Bool {
  any marker in @markers { agree(text, marker.text.bytes) }
}

spec fn Hazards.may_go_on(self, text: [u8]) -> Bool {
  any marker in @markers { goes_on(@before, text, marker.text.bytes) }
}

spec fn goes_on(before: [u8], text: [u8], marker: [u8]) -> Bool {
  any size in 1..=marker.size {
    ends_in(before, marker[..size]) and agree(text, marker[size..])
  }
}

spec fn spelling(byte: u8, is_hazard: Bool) -> [u8] {
  match byte {
    '"' => ['\\', '"']
    '\\' => ['\\', '\\']
    '\n' => ['\\', 'n']
    '\r' => ['\\', 'r']
    '\t' => ['\\', 't']
    _ if byte < 0x20 or (byte < 0x80 and is_hazard) => [
      '\\',
      'u',
      '0',
      '0',
      lower_hex_digit(byte / 16),
      lower_hex_digit(byte % 16),
    ]
    else => [byte]
  }
}

spec fn spelled(hazards: Hazards, rest: [u8], is_start: Bool) -> [u8] {
  claim result.is_empty() == rest.is_empty()
  claim every byte in result { byte >= 0x20 }

  first = rest.first() else return []
  is_hazard = hazards.may_begin(rest) or (is_start and hazards.may_go_on(rest))
  spelling(first, is_hazard) + spelled(hazards, rest[1..], false)
}

pub spec fn escaped_json(hazards: Hazards, value: [u8]) -> [u8] {
  claim result.is_empty() == value.is_empty()
  claim every byte in result { byte >= 0x20 }

  spelled(hazards, value, true)
}

// What a JSON reader finds from inside a string, for the escapes that `escape_json` writes. It
// stops at the string's end, and at anything that isn't allowed there.
pub spec fn string_contents(script: [u8]) -> [u8] {
  match script {
    ['\\', '"', ..] => ['"'] + string_contents(script[2..])
    ['\\', '\\', ..] => ['\\'] + string_contents(script[2..])
    ['\\', 'n', ..] => ['\n'] + string_contents(script[2..])
    ['\\', 'r', ..] => ['\r'] + string_contents(script[2..])
    ['\\', 't', ..] => ['\t'] + string_contents(script[2..])
    ['\\', 'u', '0', '0', high, low, ..]
      if high is '0'..='7' and lower_hex_value(low) is some(digit) =>
        [(high - '0') * 16 + digit] + string_contents(script[6..])
    [] | ['"' | '\\' | 0..=0x1f, ..] => []
    [first, ..] => [first] + string_contents(script[1..])
  }
}

spec fn lower_hex_value(digit: u8) -> u8? {
  match digit {
    '0'..='9' => digit - '0'
    'a'..='f' => digit - 'a' + 10
    else => none
  }
}

pub proof fn json_reads_back(hazards: Hazards, value: [u8], is_start: Bool, after: [u8]) {
  claim string_contents(spelled(hazards, value, is_start) + after) == value + string_contents(after)

  if not value.is_empty() { json_reads_back(hazards, value[1..], false, after) }
}

pub spec fn json_stage_after(stage: JsonStage, script: [u8]) -> JsonStage {
  first = script.first() else return stage
  json_stage_after(stage.after(first), script[1..])
}

// The renderer also finds that the string goes on, with no escape left open.
pub proof fn stays_in_string(hazards: Hazards, rest: [u8], is_start: Bool) {
  claim json_stage_after(:in_string, spelled(hazards, rest, is_start)) is :in_string

  if not rest.is_empty() { stays_in_string(hazards, rest[1..], false) }
}

// An escape is never part of a marker, since none has a backslash.
proof fn agrees_if_spelled_does(hazards: Hazards, rest: [u8], is_start: Bool, wanted: [u8]) {
  require every byte in wanted { byte != '\\' }
  require agree(spelled(hazards, rest, is_start), wanted)
  claim agree(rest, wanted)

  if not rest.is_empty() and not wanted.is_empty() {
    prove spelled(hazards, rest, is_start)[0].lower_ascii() == wanted[0].lower_ascii()
    agrees_if_spelled_does(hazards, rest[1..], false, wanted[1..])
  }
}

// No marker begins in a value, whatever follows it.
proof fn begins_no_marker(hazards: Hazards, rest: [u8], is_start: Bool, marker: Marker, at: Int) {
  require hazards.markers.has(marker) and 0 <= at < spelled(hazards, rest, is_start).size
  claim not agree(spelled(hazards, rest, is_start)[at..], marker.text.bytes)

  written = spelled(hazards, rest, is_start)
  first_size = written.size - spelled(hazards, rest[1..], false).size
  if at >= first_size {
    begins_no_marker(hazards, rest[1..], false, marker, at - first_size)
  } else if agree(written[at..], marker.text.bytes) {
    agrees_if_spelled_does(hazards, rest, is_start, marker.text.bytes)
  }
}

// Nor does a value go on with one that the script has begun, or end a tag's name there.
proof fn goes_on_with_no_marker(hazards: Hazards, value: [u8], marker: Marker, size: Int) {
  require hazards.markers.has(marker) and 1 <= size <= marker.text.size and not value.is_empty()
  require ends_in(hazards.before, marker.text.bytes[..size])
  claim if size < marker.text.size {
    not agree(escaped_json(hazards, value), marker.text.bytes[size..])
  } else {
    escaped_json(hazards, value)[0] is '\\' | 0x80..=0xff
  }

  if agree(escaped_json(hazards, value), marker.text.bytes[size..]) {
    agrees_if_spelled_does(hazards, value, true, marker.text.bytes[size..])
  }
}

// So no marker ends in a value, wherever it begins.
pub proof fn ends_no_marker(hazards: Hazards, script: [u8], value: [u8], marker: Marker, end: Int) {
  require hazards.markers.has(marker) and hazards.before == script.last_items(longest_marker)
  require 1 <= end <= escaped_json(hazards, value).size
  claim not ends_in(script + escaped_json(hazards, value)[..end], marker.text.bytes)

  written = escaped_json(hazards, value)
  text = marker.text.bytes
  if ends_in(script + written[..end], text) {
    if end >= text.size {
      begins_no_marker(hazards, value, true, marker, end - text.size)
    } else {
      size = text.size - end
      goes_on_with_no_marker(hazards, value, marker, size)
    }
  }
}
