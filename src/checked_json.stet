// The proof that a value in a JSON string has no say in where its script ends.
part of tracker

spec fn Tracker.is_in_json_string(self) -> Bool { @is_in_json() and @json_stage is :in_string }

spec fn Tracker.is_guarded_by(self, hazards: Hazards) -> Bool {
  hazards.before == @html.recent.last_items(longest_marker)
    and hazards.markers.has(:script_end)
    and if @html.mode is :code_element(:plain) {
      hazards.markers.has(:comment_start)
    } else {
      hazards.markers.has(:script_start) and hazards.markers.has(:comment_end)
    }
}

// `now` has read the escaped value up to `at`, and the byte there leaves it in the same mode.
proof fn keeps_mode(now: Tracker, before: Tracker, hazards: Hazards, value: [u8], at: Int) {
  require before.is_in_json_string() and before.is_guarded_by(hazards)
  require 0 <= at < escaped_json(hazards, value).size
  require now.html.mode == before.html.mode and now.html.tag == before.html.tag
  require now.html.recent == before.html.recent + escaped_json(hazards, value)[..at]
  claim now.html.mode_after(escaped_json(hazards, value)[at]) == now.html.mode

  written = escaped_json(hazards, value)
  byte = written[at]
  ends_no_name(hazards, before.html.recent, value, :script_end, at)
  prove not now.html.is_end_of_element(byte)
  if now.html.mode is :code_element(:plain) {
    ends_no_marker(hazards, before.html.recent, value, :comment_start, at + 1)
  } else {
    ends_no_name(hazards, before.html.recent, value, :script_start, at)
    ends_no_marker(hazards, before.html.recent, value, :comment_end, at + 1)
  }
}

proof fn ends_no_name(hazards: Hazards, script: [u8], value: [u8], marker: Marker, at: Int) {
  require hazards.markers.has(marker) and hazards.before == script.last_items(longest_marker)
  require 0 <= at < escaped_json(hazards, value).size
  claim not (ends_name(escaped_json(hazards, value)[at])
    and ends_in(script + escaped_json(hazards, value)[..at], marker.text.bytes))

  // At the value's first byte, the whole name is the template's, so that byte has been escaped.
  if at > 0 { ends_no_marker(hazards, script, value, marker, at) }
}
