// The page as it's written. Every byte goes through here, and is stored with its origin.
import ./escape { Place, escaped, is_markup }
import ./origin { Origin, Problem }
import ./tracker { Tracker }

pub type Content = markup | value(Place)

// A run of the page's bytes that one template line produced.
pub data Piece { start: Size, end: Size, content: Content, origin: Origin }

pub type Page {
  pub readonly bytes: List<u8> = [],
  pub readonly pieces: List<Piece> = [],
  tracker: Tracker,
}
  // The pieces cover the page in order, with no gap and no overlap.
  claim @bytes.size == if @pieces.last() is some(last) { last.end } else { 0 }
  claim every i in 0..@pieces.size {
    @pieces[i].start == (if i == 0 { 0 } else { @pieces[i - 1].end })
      and @pieces[i].start < @pieces[i].end <= @bytes.size
  }

pub fn Page.new() -> Page { Page { tracker: Tracker.new() } }

// Adds a template's own text, as it is.
pub fn Page.add_markup(edit self, markup: [u8], origin: Origin) fails Problem {
  claim if succeeds { @bytes == old @bytes + markup }

  @tracker.read(markup) catch refusal { fail origin.problem(refusal.message()) }
  @add(markup, :markup, origin)
}

// Adds data, escaped for where it lands.
pub fn Page.add_value(edit self, value: [u8], origin: Origin) fails Problem {
  claim if succeeds {
    @bytes == old @bytes + escaped((old @tracker).place(), value)
  }

  claim every i in (old @bytes.size)..@bytes.size { not is_markup(@bytes[i]) }
  claim @tracker.mode == old @tracker.mode

  (place, bytes) = @tracker.read_value(value) catch refusal {
    fail origin.problem(refusal.message())
  }

  @add(bytes, :value(place), origin)
}

fn Page.add(edit self, bytes: [u8], content: Content, origin: Origin) {
  if bytes.is_empty() { return }
  start = @bytes.size
  @bytes.extend(bytes)
  @pieces.push(Piece { start, end: @bytes.size, content, origin })
}

// A link is only checked when its attribute ends, so a page mustn't end in the middle of anything.
pub fn Page.check_end(self) fails Problem {
  if @tracker.mode is not :text and @pieces.last() is some(last) {
    fail last.origin.problem("the page ends inside {@tracker.unfinished_part()}")
  }
}

// Returns the index of the piece that holds this byte of the page.
pub fn Page.piece_index(self, offset: Size) -> Size {
  require offset < @bytes.size
  claim result < @pieces.size and @pieces[result].start <= offset < @pieces[result].end

  @pieces.partition_point(piece => piece.end <= offset)
}
