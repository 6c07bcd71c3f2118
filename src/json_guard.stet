// Lets a value into the strings of a script that holds JSON, but gives it no say in where that
// ends.
part checked_json

import ./json_script { JsonStage, ScriptType }
import ./json_string {
  Hazards, Marker, ends_in, ends_no_marker, escape_json, escaped_json, longest_marker,
  json_stage_after, stays_in_string,
}
import ./refusal { Refusal }
import ./tokenizer { Ended, Script, Tokenizer, ends_name }

pub type JsonGuard {
  script_type: ScriptType = :unnamed,  // the latest tag's, if it's a <script>
  stage: JsonStage = :outside_string,
  value_end: Size? = none,  // of the latest value in the tokenizer's `recent`
}

pub fn JsonGuard.new() -> JsonGuard { JsonGuard {} }

pub fn JsonGuard.is_in_json(self, html: Tokenizer) -> Bool {
  @script_type is :json and html.mode is :code_element(_) and html.tag == "script"
}

// Reads a byte of the template's own, before the tokenizer does.
pub inline fn JsonGuard.read_markup(edit self, html: Tokenizer, byte: u8) fails Refusal {
  if not @is_in_json(html) { return }
  if @value_end is some(end) and ends_marker_around(html, end, byte) {
    fail Refusal.in_script_marker
  }

  @stage = @stage.after(byte)
}

// Whether the byte completes a marker that began before this point in `recent`. Only an empty value
// can be there, since it has no character to escape.
fn ends_marker_around(html: Tokenizer, at: Size, byte: u8) -> Bool {
  if html.mode_after(byte) == html.mode { return false }
  since = html.recent[at..]
  if byte == '>' and html.has_just_read("--") { since.size < "--".size } else { not since.has('<') }
}

// Follows the tokenizer into its next mode.
pub fn JsonGuard.note(edit self, html: Tokenizer, ended: Ended) {
  @value_end = none
  match ended {
    :tag_open => self = JsonGuard.new()
    :attribute_name if html.tag == "script" =>
      @script_type = @script_type.after_name(html.attribute)
    :attribute_value => @script_type = @script_type.after_value(html.attribute_value)
    :attribute_name | :other => {}
  }
}

// Returns what a value has to be kept from here, or fails if it wouldn't be in a string.
pub fn JsonGuard.hazards(self, html: Tokenizer, script: Script) -> Hazards fails Refusal {
  if @stage is :outside_string { fail Refusal.outside_json_string }
  if @stage is not :in_string { fail Refusal.in_json_escape }
  var markers = markers_in(script)
  if html.doubts.is_in_noscript() { markers.push(:noscript_end) }

  // If this is SVG's script after all, it has tags and character references, as text does.
  if html.doubts.may_be_markup() {
    if html.previous == '<' { fail Refusal.in_tag }
    if html.is_in_reference { fail Refusal.in_reference }
    markers.extend([:tag, :reference])
  }

  Hazards(markers, html.recent)
}

// What may end a script, or change where it ends.
fn markers_in(script: Script) -> List<Marker> {
  if script is :plain {
    [:script_end, :comment_start]
  } else {
    [:script_end, :script_start, :comment_end]
  }
}

// Escapes a value, and moves the tokenizer past it. Returns the bytes to write.
pub fn JsonGuard.read_value(
  edit self,
  edit html: Tokenizer,
  hazards: Hazards,
  value: [u8],
) -> List<u8> {
  proved require @is_in_string(html) and is_guarded_by(html, hazards)
  claim result == escaped_json(hazards, value)
  claim html.mode == old html.mode and @is_in_string(html)
  claim html.history == old html.history + result

  bytes = escape_json(hazards, value)
  spec before = html
  for index, byte in bytes {
    invariant html.mode == before.mode and html.tag == before.tag
    invariant html.recent == before.recent + bytes[..index]
    invariant json_stage_after(@stage, bytes[index..]) == json_stage_after(:in_string, bytes)

    proof keeps_mode(html, before, hazards, value, index)
    @stage = @stage.after(byte)
    _ = html.read_byte(byte)
  }

  proof stays_in_string(hazards, value, true)
  @value_end = html.recent.size
  bytes
}
