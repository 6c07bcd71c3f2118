// Where a page goes in the site, made from a plan's text and values.
import json
import ./whitespace { whitespace }

const max_part_bytes = 255

pub data BadPath { message: Text }

pub type PagePath { pub readonly text: Text }
  claim is_allowed(@text.bytes)

spec fn is_allowed(path: [u8]) -> Bool {
  (every byte in path { byte >= 32 and byte != 127 and byte != '\\' })
    and every part in path.parts('/') { 1 <= part.size <= 255 and part != "." and part != ".." }
}

pub fn PagePath.parse(text: Str) -> PagePath fails BadPath {
  claim succeeds == is_allowed(text.bytes)
  claim if succeeds { result.text == text }

  if text.has('\\') { fail bad_path(text, "a backslash") }
  if text.bytes.any(byte => byte is 0..=31 | 127) { fail bad_path(text, "a control character") }
  for part in text.bytes.split('/') {
    if part.is_empty() { fail bad_path(text, "an empty part") }
    if part == "." or part == ".." { fail bad_path(text, ". or .. as a part") }
    if part.size > max_part_bytes { fail bad_path(text, "a part of over {max_part_bytes} bytes") }
  }

  PagePath { text }
}

fn bad_path(text: Str, fault: Str) -> BadPath {
  BadPath { message: "a path can't have {fault}, but this one is {json.quote(text)}" }
}

// A path as it's written. `values_end` is where its last value ends.
pub type PathDraft { text: Text = "", values_end: Size = 0 }

pub fn PathDraft.new() -> PathDraft { PathDraft {} }

// Adds the plan's own text.
pub fn PathDraft.add_text(edit self, text: Str) {
  @text.add(if @text.is_empty() { text.trim_start_chars(whitespace) } else { text })
}

pub fn PathDraft.add_value(edit self, value: Str) fails BadPath {
  // A value goes in as it is, stays within one part, and can't make that part a hidden name.
  claim if succeeds { @text.bytes == (old @text).bytes + value.bytes }
  claim fails
    == (value.is_empty()
      or value.bytes.has('/')
      or (value[0] == '.' and (old @text).bytes.last() is none | some('/')))

  if value.is_empty() { fail bad_value(value, "be empty") }
  if value.has('/') { fail bad_value(value, "have a /") }
  if value.starts_with(".") and (@text.is_empty() or @text.ends_with("/")) {
    fail bad_value(value, "begin a part with a dot")
  }

  @text.add(value)
  @values_end = @text.size
}

fn bad_value(value: Str, fault: Str) -> BadPath {
  BadPath { message: "a value in a path can't {fault}, but this one is {json.quote(value)}" }
}

pub fn PathDraft.finish(self) -> PagePath fails BadPath {
  ending = @text[@values_end..].trim_end_chars(whitespace)
  PagePath.parse(@text[..@values_end + ending.size])
}
