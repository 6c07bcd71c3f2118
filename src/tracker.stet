// Decides whether a value can go where the page has got to, and how it's escaped there.
//
// It reads the output and not the templates, so it makes no difference which layout, block or
// fragment opened a tag.
part checked_links, checked_json

import html
import ./addresses { Cursor, Syntax, are_harmless, check_addresses }
import ./attributes { AttributeKind, attribute_kind }
import ./escape { Place, escape, without_padding, written_value }
import ./json_script { JsonStage, ScriptType }
import ./json_string {
  Hazards, Marker, ends_in, ends_no_marker, escape_json, escaped_json, stays_in_string, stage_after,
  longest_marker,
}
import ./links { LinkValue }
import ./refusal { Refusal }
import ./tokenizer { Ended, Script, Tokenizer, ends_name }

pub type Tracker {
  pub readonly html: Tokenizer = Tokenizer.new(),
  http_equiv: Text? = none,            // the latest tag's, in lower case, if it's a <meta>
  has_early_content: Bool = false,     // whether its `content` got a value before that was known
  script_type: ScriptType = :unnamed,  // the latest tag's, if it's a <script>
  json_stage: JsonStage = :outside_string,
  json_value_end: Size? = none,  // of the latest value in `recent`, if that is in JSON
  link_values: List<LinkValue> = [],  // the values in `recent` that are in a link
  cursor: Cursor? = none,  // at the latest value in `recent`, if that holds any addresses
  pub readonly links: ProofOnly<List<Link>> = proof_only([]),  // the finished ones that hold values
}

pub fn Tracker.new() -> Tracker { Tracker {} }

// Reads a template's own text. Fails if that shows an earlier value in the tag to be unsafe.
pub fn Tracker.read(edit self, markup: [u8]) fails Refusal {
  claim if succeeds and (old self).is_sound() { @follows(old self, markup) }

  for index, byte in markup {
    // An open link only ends at its quote, so it can't get past the check below.
    invariant if (old self).is_sound() { @follows(old self, markup[..index]) }

    if not @link_values.is_empty()
        and @cursor is some(cursor)
        and @html.mode is :quoted_value(quote)
        and byte == quote.byte {
      check_addresses(cursor.syntax, @html.recent, @link_values)
      @links = proof_only(@links + [@open_link(cursor.syntax)])
      @link_values.clear()
    }

    if @json_value_end is some(end) and @ends_marker_around(end, byte) {
      fail Refusal.in_script_marker
    }

    @read_byte(byte)
    if @has_early_content and @is_refresh() { fail Refusal.before_refresh }
  }
}

// Escapes a value for this position and moves past it. Returns the place, and the bytes to write.
pub fn Tracker.read_value(edit self, value: [u8]) -> (Place, List<u8>) fails Refusal {
  claim if succeeds {
    result.0 == (old self).place() and result.1 == written_value(result.0, value)
  }

  // A value only lands in text, between an attribute's quotes or in a JSON string, and never
  // leaves them.
  claim if succeeds {
    if result.0 is :json_string(_) {
      (old self).is_in_json_string() and @is_in_json_string()
    } else {
      @html.mode is :text | :text_element | :quoted_value(_)
    }
  }

  claim @html.mode == old @html.mode

  claim if succeeds and (old self).is_sound() { @follows(old self, result.1) }
  claim if succeeds
      and (old self).is_sound()
      and result.0 is :whole_link | :link_part
      and result.1.size > 0 {
    @is_in_link((old @html.history).size)
  }

  // In a srcset or a refresh, only a number goes outside the links that are checked.
  claim if succeeds
      and @html.mode is :quoted_value(_)
      and (old @html.attribute is "srcset" | "imagesrcset"
        or (old @html.attribute == "content" and old @http_equiv == "refresh")) {
    result.0 is :whole_link | :link_part or every byte in value { byte is '0'..='9' | '.' }
  }

  Spot { place, cursor } = @spot()
  if place is :json_string(hazards) { return (place, @read_json_value(hazards.value, value)) }
  kept = without_padding(place, value)
  if @html.mode is :quoted_value(_) and @html.attribute == "content" and @http_equiv is none {
    @has_early_content = true
  }

  if cursor is some(here) { here.check_value(place, kept) }
  @cursor = cursor

  bytes = escape(place, kept)
  if place is :whole_link | :link_part {
    @link_values.push(LinkValue {
      start: @html.recent.size,
      end: @html.recent.size + bytes.size,
      place,
    })
  }

  for byte in bytes { @read_byte(byte) }
  (place, bytes)
}

fn Tracker.read_json_value(edit self, hazards: Hazards, value: [u8]) -> List<u8> {
  proved require @is_in_json_string() and @is_guarded_by(hazards)
  claim result == escaped_json(hazards, value)
  claim @html.mode == old @html.mode and @is_in_json_string()
  claim @html.history == old @html.history + result
    and @links == old @links
    and @link_values == old @link_values

  bytes = escape_json(hazards, value)
  spec before = self
  for index, byte in bytes {
    invariant @html.mode == before.html.mode
      and @html.tag == before.html.tag
      and @script_type == before.script_type
    invariant @html.recent == before.html.recent + bytes[..index]
    invariant @html.history == before.html.history + bytes[..index]
    invariant @links == before.links and @link_values == before.link_values
    invariant stage_after(@json_stage, bytes[index..]) == stage_after(:in_string, bytes)

    proof keeps_mode(self, before, hazards, value, index)
    @read_byte(byte)
  }

  proof stays_in_string(hazards, value, true)
  @json_value_end = @html.recent.size
  bytes
}

inline fn Tracker.read_byte(edit self, byte: u8) {
  if @is_in_json() { @json_stage = @json_stage.after(byte) }
  if @html.read_byte(byte) is some(ended) { @note(ended) }
}

fn Tracker.note(edit self, ended: Ended) {
  @cursor = none
  @json_value_end = none
  match ended {
    :tag_open => {
      @http_equiv = none
      @has_early_content = false
      @script_type = :unnamed
      @json_stage = :outside_string
    }
    :attribute_name => if @html.tag == "script" {
      @script_type = @script_type.after_name(@html.attribute)
    }

    // A browser keeps the first of two attributes with one name.
    :attribute_value if @is_in_http_equiv() and @http_equiv is none =>
      @http_equiv = html.unescape_attribute(@html.attribute_value.utf8_lossy()).lower_ascii()
    :attribute_value => @script_type = @script_type.after_value(@html.attribute_value)
    :other => {}
  }
}

fn Tracker.is_in_http_equiv(self) -> Bool {
  @html.tag == "meta" and @html.attribute == "http-equiv"
}

fn Tracker.is_refresh(self) -> Bool { @http_equiv == "refresh" }

fn Tracker.is_in_json(self) -> Bool {
  @script_type is :json and @html.mode is :code_element(_) and @html.tag == "script"
}

// Whether the byte completes a marker that began before this point in `recent`. Only an empty value
// can be there, since it has no character to escape.
fn Tracker.ends_marker_around(self, at: Size, byte: u8) -> Bool {
  if @html.mode_after(byte) == @html.mode { return false }
  since = @html.recent[at..]
  if byte == '>' and @html.has_just_read("--") {
    since.size < "--".size
  } else {
    not since.has('<')
  }
}

// Returns how a value has to be escaped here, or fails if no escape would make it safe.
pub fn Tracker.place(self) -> Place fails Refusal {
  claim if succeeds and @html.mode is :quoted_value(_) {
    not @html.attribute.starts_with("on") and @html.attribute is not "style" | "srcdoc"
  }

  // Nor does a value go where a framework would run it.
  claim if succeeds and @html.mode is :quoted_value(_) {
    every prefix in ["x-", "v-", "hx-on", "data-hx-on", "@", ":"] {
      not @html.attribute.starts_with(prefix)
    }
  }

  // An address is never taken for an ordinary attribute, which wouldn't be checked.
  claim if succeeds
      and @html.mode is :quoted_value(_)
      and @html.attribute is "href" | "xlink:href" | "src" | "action" | "formaction" {
    result is :whole_link | :link_part
  }

  // In a script, a value is kept from every marker that the tracker looks for.
  claim if succeeds and result is :json_string(hazards) {
    @is_in_json_string() and @is_guarded_by(hazards.value)
  }

  @spot().place
}

// Where a value would land. In an attribute that holds addresses, `cursor` has read up to there.
data Spot { place: Place, cursor: Cursor? = none }

fn Tracker.spot(self) -> Spot fails Refusal {
  spot = match @html.mode {
    :text | :text_element => Spot {
      place: if @html.drops_line_break { :first_text } else { :text },
    }
    :quoted_value(_) => @spot_in_attribute()
    :before_value | :unquoted_value => fail Refusal.in_unquoted_attribute(@html.attribute)
    :declaration | :comment | :cdata => fail Refusal.in_comment
    :code_element(script) if @is_in_json() => Spot { place: @place_in_json(script) }
    :code_element(_) => fail Refusal.in_code_element(@html.tag)
    :tag_open | :end_tag_open | :tag_name | :text_element_tag => fail Refusal.in_tag
    :before_attribute | :attribute_name | :after_attribute_name => fail Refusal.in_tag
  }

  if @html.nesting.open_code_element() is some(name) { fail Refusal.in_code_element(name) }
  if @html.doubts.obstacle() is some(part) { fail Refusal.after_disputed(part) }
  if @html.is_in_reference and spot.place is not :json_string(_) { fail Refusal.in_reference }
  spot
}

fn Tracker.place_in_json(self, script: Script) -> Place {
  if @json_stage is :outside_string { fail Refusal.outside_json_string }
  if @json_stage is not :in_string { fail Refusal.in_json_escape }
  var markers = markers_in(script)
  if @html.doubts.is_in_noscript() { markers.push(:noscript_end) }

  // If this is SVG's script after all, it has tags and character references, as text does.
  if @html.doubts.may_be_markup() {
    if @html.previous == '<' { fail Refusal.in_tag }
    if @html.is_in_reference { fail Refusal.in_reference }
    markers.extend([:tag, :reference])
  }

  :json_string(Frozen.of(Hazards(markers, @html.recent)))
}

// What may end a script, or change where it ends.
fn markers_in(script: Script) -> List<Marker> {
  if script is :plain {
    [:script_end, :comment_start]
  } else {
    [:script_end, :script_start, :comment_end]
  }
}

fn Tracker.attribute_kind(self) -> AttributeKind {
  attribute_kind(@html.tag, @html.attribute, @is_refresh())
}

fn Tracker.spot_in_attribute(self) -> Spot {
  match @attribute_kind() {
    :plain => Spot { place: :attribute }
    :addresses(syntax) => @spot_in_addresses(syntax)
    :script_link if @html.recent.has('?') => @spot_in_addresses(:link)
    :script_link => fail Refusal.chooses_script(@html.tag)
    :code => fail Refusal.in_code_attribute(@html.attribute)
    :http_equiv => fail Refusal.in_http_equiv
  }
}

fn Tracker.spot_in_addresses(self, syntax: Syntax) -> Spot {
  var cursor = @cursor else Cursor.new(syntax)
  cursor.read_to_end(@html.recent)
  Spot { place: cursor.place(@html.recent, @link_values), cursor }
}
