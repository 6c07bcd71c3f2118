// Watches the parts of a page that a browser may read in another way than the tokenizer does.
//
// Both readings nearly always end such a part at the same byte, and then no harm is done. If they
// might not, the part is disputed. Nobody knows where a later value would land, so it's refused.

pub type Doubts {
  doubted: Text? = none,  // the open part that may be markup, though it's being read as text
  tag_count: Size = 0,    // how many tags and comments would have begun in it
  // With scripts on, a <noscript> holds only text. The tokenizer reads its tags, as a browser does
  // with scripts off. Inside one, this is how many bytes of `</noscript` have just been read.
  noscript_progress: Size? = none,
  disputed: Text? = none,  // the first part that the readings may end in different places
}

const noscript_end = "</noscript"

pub fn Doubts.new() -> Doubts { Doubts {} }

// Begins a part, such as a <title>, that the tokenizer reads as text but a browser may not.
pub fn Doubts.begin_text(edit self, take part: Text) {
  @doubted = part
  @tag_count = 0
}

// Ends a part that has been read as text. Its own end tag is the only tag that it may have.
pub fn Doubts.end_text(edit self) {
  if @doubted.take() is some(part) and @tag_count > 1 { @dispute(part) }
}

pub fn Doubts.begin_noscript(edit self) { @noscript_progress = 0 }

// Whether the last bytes were `</noscript`, inside that element.
pub fn Doubts.is_at_noscript_end(self) -> Bool { @noscript_progress == noscript_end.size }

pub fn Doubts.end_noscript(edit self, is_agreed: Bool) {
  @noscript_progress = none
  if not is_agreed { @dispute("<noscript>") }
}

pub fn Doubts.is_in_noscript(self) -> Bool { @noscript_progress is not none }

// Whether a browser may read the open part as markup.
pub fn Doubts.may_be_markup(self) -> Bool { @doubted is not none }

// Most of a page is in no doubt, and its bytes needn't be read here.
pub fn Doubts.is_watching(self) -> Bool { @is_in_noscript() or @may_be_markup() }

pub fn Doubts.read_byte(edit self, previous: u8, byte: u8) {
  if @noscript_progress is some(progress) {
    is_next = noscript_end.bytes.get(progress) == byte.lower_ascii()
    @noscript_progress = if byte == '<' { 1 } else if is_next { progress + 1 } else { 0 }
  }

  if @doubted is not none and previous == '<' and (byte.is_letter() or byte is '/' | '!' | '?') {
    @tag_count += 1
  }
}

pub fn Doubts.dispute(edit self, part: Str) {
  if @disputed is none { @disputed = copy part }
}

// Names the part that makes it unsafe to write a value here, if there is one.
pub fn Doubts.obstacle(self) -> Text? {
  if @disputed is not none { return @disputed }

  // The value could finish the end tag.
  if @noscript_progress is some(progress) and progress > 0 { return "<noscript>" }
  if @tag_count > 0 { @doubted } else { none }
}
