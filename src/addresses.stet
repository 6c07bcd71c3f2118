// Reads an attribute that holds addresses, such as an `href` with one or a `srcset` with several,
// so that each can be escaped and judged as a link of its own.
import html
import ./escape { Place }
import ./links { LinkValue, check_link, is_harmless }
import ./refusal { Refusal }
import ./whitespace { is_html_space, is_ignored_in_link }

// The values that have gone into the open attribute, if that holds addresses.
pub type AddressWatch {
  pub readonly cursor: Cursor? = none,        // at the latest value
  pub readonly values: List<LinkValue> = [],  // those that are in a link, which a size isn't
}

pub fn AddressWatch.new() -> AddressWatch { AddressWatch {} }

// Returns how a value is escaped after what has been written, and the cursor for `add_value`.
pub fn AddressWatch.place(self, syntax: Syntax, written: [u8]) -> (Place, Cursor) fails Refusal {
  var cursor = if @cursor is some(latest) and latest.syntax == syntax {
    latest
  } else {
    Cursor.new(syntax)
  }

  cursor.read_to_end(written)
  (cursor.place(written, @values), cursor)
}

// `text` is the value before it's escaped.
pub fn AddressWatch.add_value(edit self, cursor: Cursor, text: [u8], value: LinkValue)
    fails Refusal {
  cursor.check_value(value.place, text)
  @cursor = cursor
  if value.place is :whole_link | :link_part { @values.push(value) }
}

// Judges the attribute once it has ended, and gets ready for the next.
pub fn AddressWatch.finish(edit self, written: [u8]) fails Refusal {
  cursor = @cursor.take() else return
  if not @values.is_empty() { check_addresses(cursor.syntax, written, @values) }
  @values.clear()
}

// How a browser reads an attribute.
pub table Syntax | first_stage: Stage {
  link           | :before_link
  ping           | :before_word
  srcset         | :before_picture
  refresh        | :before_delay
}

// What a browser is in the middle of, by the HTML standard's rules for each syntax.
pub type Stage =
  | before_link
  | link  // in an address that runs to the attribute's end, as a refresh's does too
  | before_word
  | word  // in one of a ping's addresses
  | before_picture
  | picture        // in a picture's address
  | picture_comma  // after a comma there, which is only part of the address if more follows
  | size
  | parentheses  // in a size, where a comma ends nothing
  | before_delay
  | delay
  | after_delay
  | before_url
  | after_u
  | after_ur
  | after_url
  | before_target  // after `url=`
  | quoted_target
  | without_url  // in a refresh that has something else where `url=` would be

// All whitespace is given as a space, and letters are in lower case.
table next_stage(stage: Stage, byte: u8) -> Stage {
  :before_link                            | ' '                => :before_link
  :before_link or :link                   | _                  => :link
  :before_word or :word                   | ' '                => :before_word
  :before_word or :word                   | _                  => :word
  :before_picture                         | ' ' or ','         => :before_picture
  :before_picture                         | _                  => :picture
  :picture                                | ' '                => :size
  :picture_comma                          | ' '                => :before_picture
  :picture or :picture_comma              | ','                => :picture_comma
  :picture or :picture_comma              | _                  => :picture
  :size                                   | ','                => :before_picture
  :size                                   | '('                => :parentheses
  :size                                   | _                  => :size
  :parentheses                            | ')'                => :size
  :parentheses                            | _                  => :parentheses
  :before_delay                           | ' '                => :before_delay
  :before_delay or :delay                 | '0'..='9' or '.'   => :delay
  :delay or :after_delay                  | ' '                => :after_delay
  :before_delay or :delay or :after_delay | ';' or ','         => :before_url
  :before_url                             | ' '                => :before_url
  :before_delay or :delay or :after_delay or :before_url | 'u' => :after_u
  :after_u                                | 'r'                => :after_ur
  :after_ur                               | 'l'                => :after_url
  :after_url                              | ' '                => :after_url
  :after_url                              | '='                => :before_target
  :before_target                          | ' '                => :before_target
  :before_target                          | '"' or '\''        => :quoted_target
  :quoted_target                          | _                  => :quoted_target
  :before_target                          | _                  => :link
  _                                       | _                  => :without_url
}

// How much of an escape such as `%2f` a link ends with.
type OpenEscape = nothing | percent | first_digit

table open_escape_after(open: OpenEscape, byte: u8) -> OpenEscape {
  _        | '%'                    => :percent
  :percent | '0'..='9' or 'a'..='f' => :first_digit
  _        | _                      => :nothing
}

// How far an attribute has been read, so that each of its values needn't read it all again.
pub type Cursor {
  pub readonly syntax: Syntax,
  at: Size = 0,
  stage: Stage,
  open_escape: OpenEscape = :nothing,
}
  // Nothing ends a lone link but its attribute's quote.
  claim if @syntax is :link { @stage is :before_link | :link }

fn Cursor.new(syntax: Syntax) -> Cursor { Cursor { syntax, stage: syntax.first_stage } }

// Reads one byte or character reference.
fn Cursor.step(edit self, written: [u8]) {
  var byte = written[@at]
  @at += 1
  if byte == '&'
      and html.parse_reference(written[@at..], in_attribute: true) is some((text, size)) {
    if text.bytes is [ascii] { byte = ascii }
    @at += size
  }

  @stage = next_stage(@stage, if is_html_space(byte) { ' ' } else { byte.lower_ascii() })

  // In a list, a tab or a line break ends the address instead.
  is_ignored = @stage is :link and is_ignored_in_link(Char(byte))
  if not is_ignored {
    @open_escape = open_escape_after(@open_escape, byte.lower_ascii())
  }
}

fn Cursor.read_to_end(edit self, written: [u8]) {
  while @at < written.size { @step(written) }
}

// How a value is escaped here. `earlier` has the values that are already in the attribute's links.
fn Cursor.place(self, written: [u8], earlier: [LinkValue]) -> Place fails Refusal {
  if @begins_link(written, earlier) { return :whole_link }
  match @stage {
    :before_link | :before_word | :before_picture | :before_target => :link_part
    :link | :word | :picture | :picture_comma => :link_part
    :size | :parentheses | :before_delay | :delay => :attribute
    :quoted_target => fail Refusal.in_quoted_target
    :after_delay | :before_url | :after_u | :after_ur | :after_url | :without_url =>
      fail Refusal.stray_in_refresh
  }
}

// Whether the address has nothing in it yet. An earlier value counts, even if it was empty.
fn Cursor.begins_link(self, written: [u8], earlier: [LinkValue]) -> Bool {
  match @stage {
    // In a lone link, so does a space that is written as a character reference.
    :before_link => earlier.is_empty() and not written.has('&')
    :before_target => earlier.is_empty()
    :before_word | :before_picture => earlier.last()?.end != @at
    else => false
  }
}

// Fails if the value isn't the kind of thing that belongs here.
fn Cursor.check_value(self, place: Place, value: [u8]) fails Refusal {
  if place is :link_part and @open_escape is not :nothing { fail Refusal.in_percent_escape }
  match @stage {
    :before_picture if place is :whole_link and is_list(value) => fail Refusal.lists_pictures
    :size | :parentheses if not value.all(byte => byte is '0'..='9' | '.') =>
      fail Refusal.not_a_size
    :before_delay | :delay if value.is_empty() or not value.all(byte => byte.is_digit()) =>
      fail Refusal.stray_in_refresh
    :before_target if value is ['"' | '\'', ..] => fail Refusal.in_quoted_target
    else => {}
  }
}

// An address can have commas inside it, as in /w_9,h_9/cat.png.
fn is_list(value: [u8]) -> Bool {
  value.starts_with(",")
    or value.ends_with(",")
    or (value.has(',') and value.any(byte => is_html_space(byte)))
}

// Where an address is in its attribute.
data Address { start: Size, end: Size }

// The addresses that a browser finds in a whole attribute.
fn addresses(syntax: Syntax, written: [u8]) -> List<Address> {
  match syntax {
    :link => [Address { start: 0, end: written.size }]
    :ping => ping_addresses(written)
    :srcset => picture_addresses(written)
    :refresh => if refresh_address(written) is some(address) { [address] } else { [] }
  }
}

// Each space ends an address. Like an `href`, that may be empty.
fn ping_addresses(written: [u8]) -> List<Address> {
  var cursor = Cursor.new(:ping), found = List<Address>(), start: Size = 0
  while cursor.at < written.size {
    end = cursor.at
    cursor.step(written)
    if cursor.stage is :before_word {
      found.push(Address { start, end })
      start = cursor.at
    }
  }

  found.push(Address { start, end: written.size })
  found
}

// A picture's address is never empty, and leaves out any commas at its end.
fn picture_addresses(written: [u8]) -> List<Address> {
  var cursor = Cursor.new(:srcset), found = List<Address>()
  while cursor.at < written.size {
    before = cursor
    cursor.step(written)
    if cursor.stage is not :picture { continue }
    if before.stage is :before_picture {
      found.push(Address { start: before.at, end: cursor.at })
    } else {
      found[found.size - 1].end = cursor.at
    }
  }

  found
}

// It's all that follows `url=`, even if that is nothing, unless it begins with a quote.
fn refresh_address(written: [u8]) -> Address? {
  var cursor = Cursor.new(:refresh)
  while cursor.stage is not :before_target {
    if cursor.at >= written.size { return none }
    cursor.step(written)
  }

  start = cursor.at
  cursor.read_to_end(written)
  if cursor.stage is :quoted_target { none } else { Address { start, end: written.size } }
}

// Whether each of the values is in an address that isn't a script.
pub spec fn are_harmless(syntax: Syntax, written: [u8], values: [LinkValue]) -> Bool {
  if syntax is :link { return is_harmless(written) }
  if written.size > 1 << 48 { return false }  // No page is that long.
  if addresses(syntax, written) returns found {
    return every value in values {
      any address in found { holds_harmlessly(written, address, value) }
    }
  }

  false
}

spec fn holds_harmlessly(written: [u8], address: Address, value: LinkValue) -> Bool {
  address.start <= value.start <= value.end <= address.end <= written.size
    and is_harmless(written[address.start..address.end])
}

fn Address.holds(self, value: LinkValue) -> Bool { @start <= value.start <= value.end <= @end }

// Judges each address that holds a value.
fn check_addresses(syntax: Syntax, written: [u8], values: [LinkValue]) fails Refusal {
  proved require not values.is_empty()
  claim if succeeds { are_harmless(syntax, written, values) }

  found = addresses(syntax, written)
  var done: Size = 0
  for address in found {
    invariant done <= values.size and every i in 0..done {
      any checked in found { holds_harmlessly(written, checked, values[i]) }
    }

    held = address.first_values(values[done..])
    if not held.is_empty() { check_link(written[address.start..address.end], held) }
    done += held.size
  }

  // Only an empty value can be outside every address, by what the template put after it.
  if done < values.size {
    fail if syntax is :refresh { Refusal.in_quoted_target } else { Refusal.empty_picture }
  }
}

// The first of the values, as many as the address holds, with positions counted from its start.
fn Address.first_values(self, values: [LinkValue]) -> List<LinkValue> {
  count = values.find_where(value => not @holds(value)) else values.size
  values[..count].map(value => LinkValue {
    ..value,
    start: value.start - @start,
    end: value.end - @start,
  })
}
