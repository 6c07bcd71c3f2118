// The page as it's written. Every byte goes through here, and is stored with its origin.
import ./escape { Place, is_allowed, written_value }
import ./origin { Origin, Problem }
import ./refusal { Refusal }
import ./tracker { Tracker, is_harmless_attribute }

pub type Content = markup | value(Place)

// A run of the page's bytes that one template line produced.
pub data Piece { start: Size, end: Size, content: Content, origin: Origin }

// Something that the page was given, before any escaping.
pub spec data Input { text: [u8], is_value: Bool, origin: Origin }

// The page ignores an input that is empty.
pub spec fn input(text: [u8], is_value: Bool, origin: Origin) -> [Input] {
  if text.is_empty() { [] } else { [Input { text, is_value, origin }] }
}

// Whether the piece is that input, with its origin: markup as it is, or a value escaped once.
pub spec fn is_written(bytes: [u8], piece: Piece, given: Input) -> Bool {
  piece.start <= piece.end <= bytes.size and piece.origin == given.origin and match piece.content {
    :markup => not given.is_value and bytes[piece.start..piece.end] == given.text
    :value(place) =>
      given.is_value and bytes[piece.start..piece.end] == written_value(place, given.text)
  }
}

// Whether a page with this name is taken for HTML.
pub fn is_html_name(name: Str) -> Bool {
  name.cut_last('.').1?.lower_ascii() is not some("js" | "mjs" | "css" | "json")
}

pub type Page {
  pub readonly is_html: Bool,
  pub readonly bytes: List<u8> = [],
  pub readonly pieces: List<Piece> = [],
  pub readonly inputs: ProofOnly<List<Input>> = proof_only([]),
  pub readonly runs: ProofOnly<List<Piece>> = proof_only([]),  // what each input became
  tracker: Tracker,
}
  // The pieces cover the page in order, with no gap and no overlap.
  claim @bytes.size == if @pieces.last() is some(last) { last.end } else { 0 }
  claim every i in 0..@pieces.size {
    @pieces[i].start == (if i == 0 { 0 } else { @pieces[i - 1].end })
      and @pieces[i].start < @pieces[i].end <= @bytes.size
  }

  // Each input is one piece, unless it adds nothing, as a blank value that begins a link does.
  claim @inputs.size == @runs.size
    and every i in 0..@runs.size { is_written(@bytes, @runs[i], @inputs[i]) }
  claim @pieces == @runs.filter(run => run.start < run.end)

  // Only HTML holds any data.
  claim @is_html or every given in @inputs { not given.is_value }

// Outside JSON, whatever could open a tag or leave an attribute was written by a template, and not
// by data.
pub proof fn data_is_never_markup(page: Page, index: Size) {
  require index < page.inputs.size and page.inputs[index].is_value
  claim every at in page.runs[index].start..page.runs[index].end {
    page.runs[index].content is :value(place) and is_allowed(place, page.bytes[at])
  }
}

// Whether the tracker has read exactly the page's bytes, and knows of each value in a link. That
// stops being so if some markup is refused.
pub spec fn Page.is_tracked(self) -> Bool {
  @tracker.is_sound() and @tracker.html.history == @bytes and every piece in @pieces {
    if piece.content is :value(:whole_link | :link_part) { @tracker.is_in_link(piece.start) }
  }
}

// Whether each value in a link is in one that has ended, and that isn't a script.
pub spec fn Page.has_harmless_links(self) -> Bool {
  every piece in @pieces {
    if piece.content is :value(:whole_link | :link_part) {
      any attribute in @tracker.checked {
        attribute.has_value_at(piece.start) and is_harmless_attribute(@bytes, attribute)
      }
    }
  }
}

pub fn Page.new(name: Str) -> Page {
  claim result.is_tracked() and result.inputs.is_empty()

  Page { is_html: is_html_name(name), tracker: Tracker.new() }
}

// Adds a template's own text, as it is.
pub fn Page.add_markup(edit self, markup: [u8], origin: Origin) fails Problem {
  claim if succeeds { @bytes == old @bytes + markup }
  claim if succeeds { @inputs == old @inputs + input(markup, false, origin) }
  claim if succeeds and (old self).is_tracked() { @is_tracked() }

  @tracker.read(markup) catch refusal { fail origin.problem(refusal.message()) }
  @add(markup, :markup, origin, proof_only(markup))
}

// Adds data, escaped for where it lands.
pub fn Page.add_value(edit self, value: [u8], origin: Origin) fails Problem {
  claim if succeeds {
    @bytes == old @bytes + written_value((old @tracker).place(), value)
  }

  claim if succeeds { @inputs == old @inputs + input(value, true, origin) }
  claim if succeeds and (old self).is_tracked() { @is_tracked() }
  claim every i in (old @bytes.size)..@bytes.size { is_allowed((old @tracker).place(), @bytes[i]) }
  claim @tracker.html.mode == old @tracker.html.mode

  if not @is_html { fail origin.problem(Refusal.not_html.message()) }
  (place, bytes) = @tracker.read_value(value) catch refusal {
    fail origin.problem(refusal.message())
  }

  @add(bytes, :value(place), origin, proof_only(value))
}

fn Page.add(edit self, bytes: [u8], content: Content, origin: Origin, text: ProofOnly<List<u8>>) {
  proved require bytes == if content is :value(place) { written_value(place, text) } else { text }
  proved require @is_html or content is :markup
  claim @bytes == old @bytes + bytes and identical(@tracker, old @tracker)
  claim @inputs == old @inputs + input(text, content is :value(_), origin)
  claim @pieces
    == old @pieces
      + if bytes.is_empty() {
        []
      } else {
        [Piece { start: (old @bytes).size, end: @bytes.size, content, origin }]
      }

  start = @bytes.size
  @bytes.extend(bytes)
  piece = Piece { start, end: @bytes.size, content, origin }
  @runs = proof_only(if text.is_empty() { @runs } else { @runs + [piece] })
  if not bytes.is_empty() { @pieces.push(piece) }
  @inputs = proof_only(@inputs + input(text, content is :value(_), origin))
}

// A link is only checked when its attribute ends, so a page mustn't end in the middle of anything.
pub fn Page.check_end(self) fails Problem {
  claim if succeeds and @is_tracked() { @has_harmless_links() }

  if @tracker.html.mode is not :text and @pieces.last() is some(last) {
    fail last.origin.problem("the page ends inside {@tracker.html.unfinished_part()}")
  }
}

// Returns the index of the piece that holds this byte of the page.
pub fn Page.piece_index(self, offset: Size) -> Size {
  require offset < @bytes.size
  claim result < @pieces.size and @pieces[result].start <= offset < @pieces[result].end

  @pieces.partition_point(piece => piece.end <= offset)
}
