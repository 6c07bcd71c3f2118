// The terms in which it's proved that no link which holds a value goes unchecked.
part of tracker

// Where an attribute that holds addresses is in the page, and the values that are in those.
pub spec data LinkAttribute { start: Int, end: Int, syntax: Syntax, values: List<LinkValue> }

pub spec fn LinkAttribute.has_value_at(self, at: Int) -> Bool {
  @start <= at < @end and any value in @values { @start + value.start == at }
}

// Whether the attribute is all that is between two quotes, and none of its values is in a script.
pub spec fn is_harmless_attribute(page: [u8], attribute: LinkAttribute) -> Bool {
  0 < attribute.start <= attribute.end < page.size
    and page[attribute.start - 1] is '"' | '\''
    and page[attribute.end] == page[attribute.start - 1]
    and not page[attribute.start..attribute.end].has(page[attribute.end])
    and are_harmless(attribute.syntax, page[attribute.start..attribute.end], attribute.values)
}

// The attribute that is yet to be checked, if any link in it holds a value.
spec fn Tracker.open_attribute(self, end: Int, written: [u8]) -> [LinkAttribute] {
  cursor = @addresses.cursor else return []
  if @addresses.values.is_empty() { return [] }
  [
    LinkAttribute {
      start: end - written.size,
      end,
      syntax: cursor.syntax,
      values: @addresses.values,
    },
  ]
}

// Whether a value begins here in a link that has been checked, or in one that will be when it ends.
pub spec fn Tracker.is_in_link(self, at: Int) -> Bool {
  (any attribute in @checked { attribute.has_value_at(at) })
    or any attribute in @open_attribute(@html.history.size, @html.recent) {
      attribute.has_value_at(at)
    }
}

pub spec fn Tracker.is_sound(self) -> Bool {
  (every attribute in @checked { is_harmless_attribute(@html.history, attribute) })
    and if @html.mode is :quoted_value(quote) {
      start = @html.history.size - @html.recent.size
      start > 0
        and @html.history[start - 1] == quote.byte
        and @html.history[start..] == @html.recent
        and not @html.recent.has(quote.byte)
        and if @addresses.cursor is some(cursor) {
          cursor.syntax == @attribute_kind().syntax()
        } else {
          @addresses.values.is_empty()
        }
    } else {
      @addresses.cursor is none and @addresses.values.is_empty()
    }
}

// Whether it has read just these bytes since `before`, and has forgotten no link.
pub spec fn Tracker.follows(self, before: Tracker, bytes: [u8]) -> Bool {
  @is_sound() and @html.history == before.html.history + bytes and every at: Int {
    if before.is_in_link(at) { @is_in_link(at) }
  }
}
