// The proof that a value in a JSON string has no say in where its script ends.
part of json_guard

pub spec fn JsonGuard.is_in_string(self, html: Tokenizer) -> Bool {
  @is_in_json(html) and @stage is :in_string
}

pub spec fn is_guarded_by(html: Tokenizer, hazards: Hazards) -> Bool {
  hazards.before == html.recent.last_items(longest_marker)
    and hazards.markers.has(:script_end)
    and if html.mode is :code_element(:plain) {
      hazards.markers.has(:comment_start)
    } else {
      hazards.markers.has(:script_start) and hazards.markers.has(:comment_end)
    }
}

// `now` has read the escaped value up to `at`, and the byte there leaves it in the same mode.
proof fn keeps_mode(now: Tokenizer, before: Tokenizer, hazards: Hazards, value: [u8], at: Int) {
  require before.mode is :code_element(_)
    and before.tag == "script"
    and is_guarded_by(before, hazards)
  require 0 <= at < escaped_json(hazards, value).size
  require now.mode == before.mode and now.tag == before.tag
  require now.recent == before.recent + escaped_json(hazards, value)[..at]
  claim now.mode_after(escaped_json(hazards, value)[at]) == now.mode

  written = escaped_json(hazards, value)
  byte = written[at]
  ends_no_name(hazards, before.recent, value, :script_end, at)
  prove not now.is_end_of_element(byte)
  if now.mode is :code_element(:plain) {
    ends_no_marker(hazards, before.recent, value, :comment_start, at + 1)
  } else {
    ends_no_name(hazards, before.recent, value, :script_start, at)
    ends_no_marker(hazards, before.recent, value, :comment_end, at + 1)
  }
}

proof fn ends_no_name(hazards: Hazards, script: [u8], value: [u8], marker: Marker, at: Int) {
  require hazards.markers.has(marker) and hazards.before == script.last_items(longest_marker)
  require 0 <= at < escaped_json(hazards, value).size
  claim not (ends_name(escaped_json(hazards, value)[at])
    and ends_in(script + escaped_json(hazards, value)[..at], marker.text.bytes))

  // At the value's first byte, the whole name is the template's, so that byte has been escaped.
  if at > 0 { ends_no_marker(hazards, script, value, marker, at) }
}
