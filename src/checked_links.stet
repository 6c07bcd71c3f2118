// The terms in which it's proved that no link which holds a value goes unchecked.
part of tracker

// Where an attribute's value is in the page.
pub spec data Link { start: Int, end: Int }

// Whether the link is all that is between two quotes, and isn't a script.
pub spec fn is_harmless_link(page: [u8], link: Link) -> Bool {
  0 < link.start <= link.end < page.size
    and page[link.start - 1] is '"' | '\''
    and page[link.end] == page[link.start - 1]
    and not page[link.start..link.end].has(page[link.end])
    and is_harmless(page[link.start..link.end])
}

spec fn Tracker.link_start(self) -> Int { @history.size - @recent.size }

// Whether this offset is in a link that has been checked, or in one that will be when it ends.
pub spec fn Tracker.is_in_link(self, at: Int) -> Bool {
  (any link in @links { link.start <= at < link.end })
    or (@first_value_at is not none and @link_start() <= at < @history.size)
}

pub spec fn Tracker.is_sound(self) -> Bool {
  (every link in @links { is_harmless_link(@history, link) })
    and if @mode is :quoted_value(quote) {
      start = @link_start()
      start > 0
        and @history[start - 1] == quote.byte
        and @history[start..] == @recent
        and not @recent.has(quote.byte)
    } else {
      @first_value_at is none
    }
}

// Whether it has read just these bytes since `before`, and has forgotten no link.
pub spec fn Tracker.follows(self, before: Tracker, bytes: [u8]) -> Bool {
  @is_sound() and @history == before.history + bytes and every at: Int {
    if before.is_in_link(at) { @is_in_link(at) }
  }
}
