// Decides whether a value can go where the page has got to, and how it's escaped there.
//
// It reads the output and not the templates, so it makes no difference which layout, block or
// fragment opened a tag.
part checked_links

import ./addresses { AddressWatch, Cursor, Syntax, are_harmless }
import ./attributes { AttributeKind, attribute_kind }
import ./escape { Place, escape, without_padding, written_value }
import ./json_guard { JsonGuard, is_guarded_by }
import ./links { LinkValue }
import ./refresh { RefreshWatch }
import ./refusal { Refusal }
import ./tokenizer { Ended, Tokenizer }

// The tokenizer follows the HTML, and each of the next three has the rules for one part of it.
pub type Tracker {
  pub readonly html: Tokenizer = Tokenizer.new(),
  addresses: AddressWatch = AddressWatch.new(),
  refresh: RefreshWatch = RefreshWatch.new(),
  json: JsonGuard = JsonGuard.new(),
  // The finished attributes whose links hold values.
  pub readonly checked: ProofOnly<List<LinkAttribute>> = proof_only([]),
}

pub fn Tracker.new() -> Tracker { Tracker {} }

// Reads a template's own text. Fails if that shows an earlier value in the tag to be unsafe.
pub fn Tracker.read(edit self, markup: [u8]) fails Refusal {
  claim if succeeds and (old self).is_sound() { @follows(old self, markup) }

  for index, byte in markup {
    // An open link only ends with its attribute, so it can't get past the check in `note`.
    invariant if (old self).is_sound() { @follows(old self, markup[..index]) }

    @json.read_markup(@html, byte)
    if @html.read_byte(byte) is some(ended) { @note(ended) }
  }
}

// Tells each watcher what the tokenizer has just come to the end of.
fn Tracker.note(edit self, ended: Ended) fails Refusal {
  @json.note(@html, ended)
  match ended {
    :tag_open => @refresh = RefreshWatch.new()
    :attribute_value => {
      @checked =
        proof_only(@checked + @open_attribute(@html.history.size - 1, @html.attribute_value))
      @addresses.finish(@html.attribute_value)
      @refresh.read_attribute(@html.tag, @html.attribute, @html.attribute_value)
    }
    :attribute_name | :other => {}
  }
}

// Escapes a value for this position and moves past it. Returns the place, and the bytes to write.
pub fn Tracker.read_value(edit self, value: [u8]) -> (Place, List<u8>) fails Refusal {
  claim if succeeds {
    result.0 == (old self).place() and result.1 == written_value(result.0, value)
  }

  // A value only lands in text, between an attribute's quotes or in a JSON string, and never
  // leaves them.
  claim if succeeds {
    if result.0 is :json_string(_) {
      (old @json).is_in_string(old @html) and @json.is_in_string(@html)
    } else {
      @html.mode is :text | :text_element | :quoted_value(_)
    }
  }

  claim @html.mode == old @html.mode

  claim if succeeds and (old self).is_sound() { @follows(old self, result.1) }
  claim if succeeds
      and (old self).is_sound()
      and result.0 is :whole_link | :link_part
      and result.1.size > 0 {
    @is_in_link((old @html.history).size)
  }

  // In a srcset or a refresh, only a number goes outside the links that are checked.
  claim if succeeds
      and @html.mode is :quoted_value(_)
      and (old @html.attribute is "srcset" | "imagesrcset"
        or (old @html.attribute == "content" and old @refresh.http_equiv == "refresh")) {
    result.0 is :whole_link | :link_part or every byte in value { byte is '0'..='9' | '.' }
  }

  Spot { place, cursor } = @spot()
  if place is :json_string(hazards) {
    return (place, @json.read_value(edit @html, hazards.value, value))
  }

  if @html.mode is :quoted_value(_) { @refresh.note_value(@html.attribute) }
  kept = without_padding(place, value)
  bytes = escape(place, kept)
  if cursor is some(here) {
    start = @html.recent.size
    @addresses.add_value(here, kept, LinkValue { start, end: start + bytes.size, place })
  }

  for byte in bytes { _ = @html.read_byte(byte) }
  (place, bytes)
}

// Returns how a value has to be escaped here, or fails if no escape would make it safe.
pub fn Tracker.place(self) -> Place fails Refusal {
  claim if succeeds and @html.mode is :quoted_value(_) {
    not @html.attribute.starts_with("on") and @html.attribute is not "style" | "srcdoc"
  }

  // Nor does a value go where a framework would run it.
  claim if succeeds and @html.mode is :quoted_value(_) {
    every prefix in ["x-", "v-", "hx-on", "data-hx-on", "@", ":"] {
      not @html.attribute.starts_with(prefix)
    }
  }

  // An address is never taken for an ordinary attribute, which wouldn't be checked.
  claim if succeeds
      and @html.mode is :quoted_value(_)
      and @html.attribute is "href" | "xlink:href" | "src" | "action" | "formaction" {
    result is :whole_link | :link_part
  }

  // In a script, a value is kept from every marker that the tracker looks for.
  claim if succeeds and result is :json_string(hazards) {
    @json.is_in_string(@html) and is_guarded_by(@html, hazards.value)
  }

  @spot().place
}

// Where a value would land. In an attribute that holds addresses, `cursor` has read up to there.
data Spot { place: Place, cursor: Cursor? = none }

fn Tracker.spot(self) -> Spot fails Refusal {
  spot = match @html.mode {
    :text | :text_element => Spot {
      place: if @html.drops_line_break { :first_text } else { :text },
    }
    :quoted_value(_) => @spot_in_attribute()
    :before_value | :unquoted_value => fail Refusal.in_unquoted_attribute(@html.attribute)
    :declaration | :comment | :cdata => fail Refusal.in_comment
    :code_element(script) if @json.is_in_json(@html) => Spot {
      place: :json_string(Frozen.of(@json.hazards(@html, script))),
    }
    :code_element(_) => fail Refusal.in_code_element(@html.tag)
    :tag_open | :end_tag_open | :tag_name | :text_element_tag => fail Refusal.in_tag
    :before_attribute | :attribute_name | :after_attribute_name => fail Refusal.in_tag
  }

  if @html.nesting.open_code_element() is some(name) { fail Refusal.in_code_element(name) }
  if @html.doubts.obstacle() is some(part) { fail Refusal.after_disputed(part) }
  if @html.is_in_reference and spot.place is not :json_string(_) { fail Refusal.in_reference }
  spot
}

fn Tracker.attribute_kind(self) -> AttributeKind {
  attribute_kind(@html.tag, @html.attribute, @refresh.is_refresh())
}

fn Tracker.spot_in_attribute(self) -> Spot {
  match @attribute_kind() {
    :plain => Spot { place: :attribute }
    :addresses(syntax) => @spot_in_addresses(syntax)
    :script_link if @html.recent.has('?') => @spot_in_addresses(:link)
    :script_link => fail Refusal.chooses_script(@html.tag)
    :code => fail Refusal.in_code_attribute(@html.attribute)
    :http_equiv => fail Refusal.in_http_equiv
  }
}

fn Tracker.spot_in_addresses(self, syntax: Syntax) -> Spot {
  (place, cursor) = @addresses.place(syntax, @html.recent)
  Spot { place, cursor }
}
