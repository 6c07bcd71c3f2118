// Follows a script that holds JSON, just far enough to know where its strings are.
import html

// What a <script> tag's attributes have said so far. A browser keeps the first `type`, even if
// that has no value.
pub type ScriptType = unnamed | named | json | other

pub fn ScriptType.after_name(self, attribute: Str) -> ScriptType {
  match self {
    :unnamed if attribute == "type" => :named
    :named => :other
    else => self
  }
}

pub fn ScriptType.after_value(self, written: [u8]) -> ScriptType {
  if self is not :named { return self }
  name = html.unescape_attribute(written.utf8_lossy()).lower_ascii()
  if name is "application/ld+json" | "application/json" { :json } else { :other }
}

pub type JsonStage =
  | outside_string
  | in_string
  | after_backslash
  | in_digits(left: u8)  // after `\u`

// The JSON isn't checked, so a `\u` with too few digits just ends early.
pub fn JsonStage.after(self, byte: u8) -> JsonStage {
  match self {
    :outside_string => if byte == '"' { :in_string } else { self }
    :after_backslash => if byte == 'u' { :in_digits(4) } else { :in_string }
    _ if byte == '"' => :outside_string
    _ if byte == '\\' => :after_backslash
    :in_digits(left) if left > 1 and byte.to_digit(16) is not none => :in_digits(left - 1)
    else => :in_string
  }
}
