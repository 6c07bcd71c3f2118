// How a value is written between the quotes of a JSON string, in a script.

// What a browser may look for in a script, in capitals or not. It knows nothing of JSON's strings.
pub table Marker | text: Str {
  script_end     | "</script"
  comment_start  | "<!--"
  script_start   | "<script"
  comment_end    | "-->"
  noscript_end   | "</noscript"
  tag            | "<"
  reference      | "&"
}

// The markers that count where a value lands, and the script's last few bytes before it.
pub data Hazards { markers: List<Marker>, before: List<u8> }

const longest_marker = Marker.all.map(marker => marker.text.size).max() else 0

pub fn Hazards.new(take markers: List<Marker>, script: [u8]) -> Hazards {
  Hazards { markers, before: script.last_items(longest_marker) }
}

// Whether the text begins with what is wanted, or could with the right bytes after it.
fn could_begin_with(text: [u8], wanted: [u8]) -> Bool {
  size = min(text.size, wanted.size)
  text[..size].equals_no_case_ascii(wanted[..size])
}

// Whether the value's byte at this index could be its first one in a marker.
fn Hazards.is_at(self, value: [u8], at: Size) -> Bool {
  for marker in @markers {
    text = marker.text.bytes
    if could_begin_with(value[at..], text) { return true }
    if at > 0 { continue }
    for size in 1..=text.size {
      is_begun = @before.last_items(size).equals_no_case_ascii(text[..size])
      if is_begun and could_begin_with(value, text[size..]) { return true }
    }
  }

  false
}

fn hex_digit(digit: u8) -> u8 {
  require digit < 16

  if digit < 10 { '0' + digit } else { 'a' + (digit - 10) }
}

pub fn escape_json(hazards: Hazards, value: [u8]) -> List<u8> {
  var out = List<u8>()
  for at, byte in value {
    match byte {
      '"' | '\\' => out.extend(['\\', byte])
      '\n' => out.extend(`\n`)
      '\r' => out.extend(`\r`)
      '\t' => out.extend(`\t`)
      _ if byte < 0x20 or (byte < 0x80 and hazards.is_at(value, at)) =>
        out.extend(['\\', 'u', '0', '0', hex_digit(byte / 16), hex_digit(byte % 16)])
      else => out.push(byte)
    }
  }

  out
}
