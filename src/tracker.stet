// Follows the page as a browser's tokenizer would, to know where the next byte lands.
//
// It reads the output and not the templates, so it makes no difference which layout, block or
// fragment opened a tag. The modes are those of the HTML standard, merged where the difference
// doesn't move the start or the end of anything.
part checked_links, checked_json

import html
import ./addresses { Cursor, Syntax, are_harmless, check_addresses }
import ./attributes { AttributeKind, attribute_kind }
import ./doubt { Doubts }
import ./escape { Place, escape, without_padding, written_value }
import ./json_script { JsonStage, ScriptType }
import ./json_string {
  Hazards, Marker, ends_in, ends_no_marker, escape_json, escaped_json, stays_in_string, stage_after,
  longest_marker,
}
import ./links { LinkValue }
import ./nesting { Nesting, Reading, is_code_element }
import ./refusal { Refusal }

pub table Quote | byte: u8 {
  double        | '"'
  single        | '\''
}

pub type Mode =
  | text
  | tag_open      // after <
  | end_tag_open  // after </
  | tag_name
  | before_attribute
  | attribute_name
  | after_attribute_name
  | before_value
  | quoted_value(Quote)
  | unquoted_value
  | declaration  // after <!, <? or a </ with no name, such as a doctype
  | comment
  | cdata
  | text_element          // in <title> or <textarea>, which hold text but no tags
  | text_element_tag      // after a < there, which may begin the end tag
  | code_element(Script)  // in <script>, <style> and the like

// After `<!--` and then `<script`, a `</script>` doesn't end a script.
pub type Script = plain | in_comment | in_nested_script

pub type Tracker {
  pub readonly mode: Mode = :text,
  recent: List<u8> = [],  // what has been read since the mode last changed
  previous: u8 = 0,       // the last byte, whatever mode it was in
  tag: Text = "",         // the latest tag's name, in lower case
  is_end_tag: Bool = false,
  attribute: Text = "",                // the latest attribute's name, in lower case
  http_equiv: Text? = none,            // the latest tag's, in lower case, if it's a <meta>
  has_early_content: Bool = false,     // whether its `content` got a value before that was known
  script_type: ScriptType = :unnamed,  // the latest tag's, if it's a <script>
  json_stage: JsonStage = :outside_string,
  json_value_end: Size? = none,  // of the latest value in `recent`, if that is in JSON
  is_in_reference: Bool = false,
  drops_line_break: Bool = false,  // whether the last byte ended a start tag such as <pre>
  link_values: List<LinkValue> = [],  // the values in `recent` that are in a link
  cursor: Cursor? = none,  // at the latest value in `recent`, if that holds any addresses
  nesting: Nesting = Nesting.new(),
  doubts: Doubts = Doubts.new(),
  // Every byte that has been read, and the finished links that hold values.
  pub readonly history: ProofOnly<List<u8>> = proof_only([]),
  pub readonly links: ProofOnly<List<Link>> = proof_only([]),
}

pub fn Tracker.new() -> Tracker { Tracker {} }

fn is_space(byte: u8) -> Bool { byte is ' ' | '\t' | '\n' | '\r' | 0x0c }
fn ends_name(byte: u8) -> Bool { is_space(byte) or byte is '/' | '>' }

// Reads a template's own text. Fails if that shows an earlier value in the tag to be unsafe.
pub fn Tracker.read(edit self, markup: [u8]) fails Refusal {
  claim if succeeds and (old self).is_sound() { @follows(old self, markup) }

  for index, byte in markup {
    // An open link only ends at its quote, so it can't get past the check below.
    invariant if (old self).is_sound() { @follows(old self, markup[..index]) }

    if not @link_values.is_empty()
        and @cursor is some(cursor)
        and @mode is :quoted_value(quote)
        and byte == quote.byte {
      check_addresses(cursor.syntax, @recent, @link_values)
      @links = proof_only(@links + [@open_link(cursor.syntax)])
      @link_values.clear()
    }

    if @json_value_end is some(end) and @ends_marker_around(end, byte) {
      fail Refusal.in_script_marker
    }

    @read_byte(byte)
    if @has_early_content and @is_refresh() { fail Refusal.before_refresh }
  }
}

// Escapes a value for this position and moves past it. Returns the place, and the bytes to write.
pub fn Tracker.read_value(edit self, value: [u8]) -> (Place, List<u8>) fails Refusal {
  claim if succeeds {
    result.0 == (old self).place() and result.1 == written_value(result.0, value)
  }

  // A value only lands in text, between an attribute's quotes or in a JSON string, and never
  // leaves them.
  claim if succeeds {
    if result.0 is :json_string(_) {
      (old self).is_in_json_string() and @is_in_json_string()
    } else {
      @mode is :text | :text_element | :quoted_value(_)
    }
  }

  claim @mode == old @mode

  claim if succeeds and (old self).is_sound() { @follows(old self, result.1) }
  claim if succeeds
      and (old self).is_sound()
      and result.0 is :whole_link | :link_part
      and result.1.size > 0 {
    @is_in_link((old @history).size)
  }

  // In a srcset or a refresh, only a number goes outside the links that are checked.
  claim if succeeds
      and @mode is :quoted_value(_)
      and (old @attribute is "srcset" | "imagesrcset"
        or (old @attribute == "content" and old @http_equiv == "refresh")) {
    result.0 is :whole_link | :link_part or every byte in value { byte is '0'..='9' | '.' }
  }

  Spot { place, cursor } = @spot()
  if place is :json_string(hazards) { return (place, @read_json_value(hazards.value, value)) }
  kept = without_padding(place, value)
  if @mode is :quoted_value(_) and @attribute == "content" and @http_equiv is none {
    @has_early_content = true
  }

  if cursor is some(here) { here.check_value(place, kept) }
  @cursor = cursor

  bytes = escape(place, kept)
  if place is :whole_link | :link_part {
    @link_values.push(LinkValue { start: @recent.size, end: @recent.size + bytes.size, place })
  }

  for byte in bytes { @read_byte(byte) }
  (place, bytes)
}

fn Tracker.read_json_value(edit self, hazards: Hazards, value: [u8]) -> List<u8> {
  proved require @is_in_json_string() and @is_guarded_by(hazards)
  claim result == escaped_json(hazards, value)
  claim @mode == old @mode and @is_in_json_string()
  claim @history == old @history + result
    and @links == old @links
    and @link_values == old @link_values

  bytes = escape_json(hazards, value)
  spec before = self
  for index, byte in bytes {
    invariant @mode == before.mode and @tag == before.tag and @script_type == before.script_type
    invariant @recent == before.recent + bytes[..index]
    invariant @history == before.history + bytes[..index]
    invariant @links == before.links and @link_values == before.link_values
    invariant stage_after(@json_stage, bytes[index..]) == stage_after(:in_string, bytes)

    proof keeps_mode(self, before, hazards, value, index)
    @read_byte(byte)
  }

  proof stays_in_string(hazards, value, true)
  @json_value_end = @recent.size
  bytes
}

inline fn Tracker.read_byte(edit self, byte: u8) {
  claim @history == old @history + [byte]
    and @links == old @links
    and @link_values == old @link_values
  claim if old @mode is :quoted_value(quote) and byte != quote.byte {
    @mode == old @mode and @recent == old @recent + [byte]
  } else if @mode is :quoted_value(quote) {
    byte == quote.byte and @recent.is_empty()
  }

  claim if old @mode is :text | :text_element and byte != '<' { @mode == old @mode }

  if @doubts.is_watching() {
    if @doubts.is_at_noscript_end() and ends_name(byte) { @end_noscript() }
    @doubts.read_byte(@previous, byte)
  }

  @drops_line_break = false
  next = if byte == '>' and @is_in_tag() { @finish_tag() } else { @mode_after(byte) }

  // Where `<![CDATA[` may be a comment instead, that ends at the first `>`.
  if byte == '>' and next is :cdata and @nesting.cdata_reading() is :unknown {
    @doubts.dispute("<![CDATA[")
  }

  if @is_in_json() { @json_stage = @json_stage.after(byte) }
  @is_in_reference =
    byte == '&' or (@is_in_reference and (byte.is_letter() or byte.is_digit() or byte == '#'))
  if next == @mode { @recent.push(byte) } else { @change_mode(next, byte) }
  @previous = byte
  @history = proof_only(@history + [byte])
}

// With scripts on, the element ends here, wherever its tags have led the tracker.
fn Tracker.end_noscript(edit self) {
  is_at_end_tag = @mode is :tag_name and @is_end_tag and @recent_name() == "noscript"
  @doubts.end_noscript(is_at_end_tag)
  @nesting.end_noscript()
}

fn Tracker.change_mode(edit self, next: Mode, byte: u8) {
  @note_end_of_mode(next)
  @mode = next
  @recent.clear()
  @cursor = none
  @json_value_end = none
  if next is :tag_name | :attribute_name | :unquoted_value | :declaration | :text_element_tag {
    @recent.push(byte)
  }

  // The dashes of a script's `<!--` count toward a `-->`.
  if next is :code_element(:in_comment) and byte == '-' { @recent.extend("--") }
}

// Keeps what is needed later from the mode that has just ended.
fn Tracker.note_end_of_mode(edit self, next: Mode) {
  match @mode {
    :tag_open => {
      @is_end_tag = next is :end_tag_open
      @http_equiv = none
      @has_early_content = false
      @script_type = :unnamed
      @json_stage = :outside_string
    }
    :tag_name if next is :before_attribute => @tag = @recent_name()
    :attribute_name => {
      @attribute = @recent_name()
      if @tag == "script" { @script_type = @script_type.after_name(@attribute) }
    }

    // A browser keeps the first of two attributes with one name.
    :quoted_value(_) | :unquoted_value if @is_in_http_equiv() and @http_equiv is none =>
      @http_equiv = html.unescape_attribute(@recent.utf8_lossy()).lower_ascii()
    :quoted_value(_) | :unquoted_value => @script_type = @script_type.after_value(@recent)
    :text_element_tag | :code_element(_) if next is :text | :before_attribute => {
      @is_end_tag = true
      @doubts.end_text()
      if next is :text { @nesting.end(@tag) }
    }
    else => {}
  }
}

// Reads the `>` of a tag, and returns the mode for what follows it.
fn Tracker.finish_tag(edit self) -> Mode {
  if @mode is :tag_name { @tag = @recent_name() }
  if @is_end_tag {
    @nesting.end(@tag)
    return :text
  }

  reading = @nesting.start(@tag, @is_self_closing())
  if @tag == "noscript" and reading is not :foreign { @doubts.begin_noscript() }
  @drops_line_break = @tag is "pre" | "textarea" | "listing" and reading is not :foreign
  mode = mode_inside(@tag, reading)
  if reading is :unknown and mode is not :text { @doubts.begin_text("<{@tag}>") }
  mode
}

fn mode_inside(name: Str, reading: Reading) -> Mode {
  if reading is :foreign { return :text }
  if is_code_element(name) { return :code_element(:plain) }
  if name is "title" | "textarea" { :text_element } else { :text }
}

fn Tracker.is_in_tag(self) -> Bool {
  @mode is :tag_name | :before_attribute | :attribute_name | :after_attribute_name | :before_value
    | :unquoted_value
}

fn Tracker.is_self_closing(self) -> Bool { @mode is :before_attribute and @previous == '/' }

fn Tracker.is_in_http_equiv(self) -> Bool { @tag == "meta" and @attribute == "http-equiv" }

fn Tracker.is_refresh(self) -> Bool { @http_equiv == "refresh" }

fn Tracker.is_in_json(self) -> Bool {
  @script_type is :json and @mode is :code_element(_) and @tag == "script"
}

fn Tracker.recent_name(self) -> Text { @recent.lower_ascii().utf8_lossy() }

fn Tracker.mode_after(self, byte: u8) -> Mode {
  match @mode {
    :text => if byte == '<' { :tag_open } else { :text }
    :tag_open => match byte {
      'a'..='z' | 'A'..='Z' => :tag_name
      '/' => :end_tag_open
      '!' | '?' => :declaration
      '<' => :tag_open
      else => :text
    }
    :end_tag_open => if byte.is_letter() {
      :tag_name
    } else if byte == '>' {
      :text
    } else {
      :declaration
    }
    :quoted_value(quote) => if byte == quote.byte { :before_attribute } else { @mode }
    :declaration | :comment | :cdata => @mode_in_declaration(byte)
    :text_element => if byte == '<' { :text_element_tag } else { :text_element }
    :text_element_tag if @is_end_of_element(byte) => mode_after_name(byte)
    :text_element_tag => if byte.is_letter() or byte is '<' | '/' { @mode } else { :text_element }
    :code_element(script) => @mode_in_code(script, byte)
    else => @mode_in_tag(byte)
  }
}

fn Tracker.mode_in_tag(self, byte: u8) -> Mode {
  match @mode {
    :tag_name => if ends_name(byte) { :before_attribute } else { :tag_name }
    :before_attribute => if ends_name(byte) { :before_attribute } else { :attribute_name }
    :attribute_name | :after_attribute_name => match byte {
      '=' => :before_value
      '/' => :before_attribute
      else => if is_space(byte) { :after_attribute_name } else { :attribute_name }
    }
    :before_value => match byte {
      '"' => :quoted_value(:double)
      '\'' => :quoted_value(:single)
      else => if is_space(byte) { :before_value } else { :unquoted_value }
    }
    else => if is_space(byte) { :before_attribute } else { :unquoted_value }
  }
}

fn Tracker.mode_in_declaration(self, byte: u8) -> Mode {
  match @mode {
    :declaration if not @is_end_tag and byte == '-' and @recent == "!-".bytes => :comment
    :declaration
      if not @is_end_tag
        and byte == '['
        and @recent == "![CDATA".bytes => if @nesting.cdata_reading() is :html {
          :declaration
        } else {
          :cdata
        }
    :declaration if byte == '>' => :text

    // `<!-->` and `<!--->` are whole comments.
    :comment if byte == '>' and (@recent is [] | ['-'] or @has_just_read("--")) => :text
    :comment if byte == '>' and @has_just_read("--!") => :text
    :cdata if byte == '>' and @has_just_read("]]") => :text
    else => @mode
  }
}

fn Tracker.mode_in_code(self, script: Script, byte: u8) -> Mode {
  if @tag == "plaintext" { return @mode }  // It has no end tag.
  if @is_end_of_element(byte) {
    return if script is :in_nested_script {
      :code_element(:in_comment)
    } else {
      mode_after_name(byte)
    }
  }

  if @tag != "script" { return @mode }
  match script {
    :plain if byte == '-' and @has_just_read("<!-") => :code_element(:in_comment)
    :in_comment if ends_name(byte) and @has_just_read("<script") => :code_element(:in_nested_script)
    _ if byte == '>' and @has_just_read("--") => :code_element(:plain)
    else => @mode
  }
}

// Whether the byte completes a marker that began before this point in `recent`. Only an empty value
// can be there, since it has no character to escape.
fn Tracker.ends_marker_around(self, at: Size, byte: u8) -> Bool {
  if @mode_after(byte) == @mode { return false }
  since = @recent[at..]
  if byte == '>' and @has_just_read("--") { since.size < "--".size } else { not since.has('<') }
}

fn mode_after_name(byte: u8) -> Mode {
  if byte == '>' { :text } else { :before_attribute }
}

fn Tracker.is_end_of_element(self, byte: u8) -> Bool {
  ends_name(byte) and @has_just_read("</{@tag}")
}

fn Tracker.has_just_read(self, text: [u8]) -> Bool {
  @recent.last_items(text.size).equals_no_case_ascii(text)
}

// Returns how a value has to be escaped here, or fails if no escape would make it safe.
pub fn Tracker.place(self) -> Place fails Refusal {
  claim if succeeds and @mode is :quoted_value(_) {
    not @attribute.starts_with("on") and @attribute is not "style" | "srcdoc"
  }

  // Nor does a value go where a framework would run it.
  claim if succeeds and @mode is :quoted_value(_) {
    every prefix in ["x-", "v-", "hx-on", "data-hx-on", "@", ":"] {
      not @attribute.starts_with(prefix)
    }
  }

  // An address is never taken for an ordinary attribute, which wouldn't be checked.
  claim if succeeds
      and @mode is :quoted_value(_)
      and @attribute is "href" | "xlink:href" | "src" | "action" | "formaction" {
    result is :whole_link | :link_part
  }

  // In a script, a value is kept from every marker that the tracker looks for.
  claim if succeeds and result is :json_string(hazards) {
    @is_in_json_string() and @is_guarded_by(hazards.value)
  }

  @spot().place
}

// Where a value would land. In an attribute that holds addresses, `cursor` has read up to there.
data Spot { place: Place, cursor: Cursor? = none }

fn Tracker.spot(self) -> Spot fails Refusal {
  spot = match @mode {
    :text | :text_element => Spot { place: if @drops_line_break { :first_text } else { :text } }
    :quoted_value(_) => @spot_in_attribute()
    :before_value | :unquoted_value => fail Refusal.in_unquoted_attribute(@attribute)
    :declaration | :comment | :cdata => fail Refusal.in_comment
    :code_element(script) if @is_in_json() => Spot { place: @place_in_json(script) }
    :code_element(_) => fail Refusal.in_code_element(@tag)
    :tag_open | :end_tag_open | :tag_name | :text_element_tag => fail Refusal.in_tag
    :before_attribute | :attribute_name | :after_attribute_name => fail Refusal.in_tag
  }

  if @nesting.open_code_element() is some(name) { fail Refusal.in_code_element(name) }
  if @doubts.obstacle() is some(part) { fail Refusal.after_disputed(part) }
  if @is_in_reference and spot.place is not :json_string(_) { fail Refusal.in_reference }
  spot
}

fn Tracker.place_in_json(self, script: Script) -> Place {
  if @json_stage is :outside_string { fail Refusal.outside_json_string }
  if @json_stage is not :in_string { fail Refusal.in_json_escape }
  var markers = markers_in(script)
  if @doubts.is_in_noscript() { markers.push(:noscript_end) }

  // If this is SVG's script after all, it has tags and character references, as text does.
  if @doubts.may_be_markup() {
    if @previous == '<' { fail Refusal.in_tag }
    if @is_in_reference { fail Refusal.in_reference }
    markers.extend([:tag, :reference])
  }

  :json_string(Frozen.of(Hazards(markers, @recent)))
}

// What may end a script, or change where it ends.
fn markers_in(script: Script) -> List<Marker> {
  if script is :plain {
    [:script_end, :comment_start]
  } else {
    [:script_end, :script_start, :comment_end]
  }
}

// Names what a page would leave open if it ended here.
pub fn Tracker.unfinished_part(self) -> Text {
  match @mode {
    :declaration | :comment | :cdata => "an HTML comment or declaration"
    :text_element | :text_element_tag | :code_element(_) => "<{@tag}>"
    :quoted_value(_) => "the {@attribute} attribute of <{@tag}>"
    else => "a tag"
  }
}

fn Tracker.attribute_kind(self) -> AttributeKind { attribute_kind(@tag, @attribute, @is_refresh()) }

fn Tracker.spot_in_attribute(self) -> Spot {
  match @attribute_kind() {
    :plain => Spot { place: :attribute }
    :addresses(syntax) => @spot_in_addresses(syntax)
    :script_link if @recent.has('?') => @spot_in_addresses(:link)
    :script_link => fail Refusal.chooses_script(@tag)
    :code => fail Refusal.in_code_attribute(@attribute)
    :http_equiv => fail Refusal.in_http_equiv
  }
}

fn Tracker.spot_in_addresses(self, syntax: Syntax) -> Spot {
  var cursor = @cursor else Cursor.new(syntax)
  cursor.read_to_end(@recent)
  Spot { place: cursor.place(@recent, @link_values), cursor }
}
