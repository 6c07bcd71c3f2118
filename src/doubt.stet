// Watches the parts of a page that a browser may read in another way than the tracker does.
//
// Both readings nearly always end such a part at the same byte, and then no harm is done. If they
// might not, the part is disputed. Nobody knows where a later value would land, so it's refused.

pub type Doubts {
  doubted: Text? = none,   // the open part that may be markup, though it's being read as text
  tag_count: Size = 0,     // how many tags and comments would have begun in it
  disputed: Text? = none,  // the first part that the readings may end in different places
}

pub fn Doubts.new() -> Doubts { Doubts {} }

// Begins a part, such as a <title>, that the tracker reads as text but a browser may not.
pub fn Doubts.begin_text(edit self, take part: Text) {
  @doubted = part
  @tag_count = 0
}

// Ends a part that the tracker has read as text. Its own end tag is the only tag that it may have.
pub fn Doubts.end_text(edit self) {
  if @doubted.take() is some(part) and @tag_count > 1 { @dispute(part) }
}

pub fn Doubts.read_byte(edit self, previous: u8, byte: u8) {
  if @doubted is not none and previous == '<' and (byte.is_letter() or byte is '/' | '!' | '?') {
    @tag_count += 1
  }
}

pub fn Doubts.dispute(edit self, part: Str) {
  if @disputed is none { @disputed = copy part }
}

// Names the part that makes it unsafe to write a value here, if there is one.
pub fn Doubts.obstacle(self) -> Text? {
  if @disputed is none and @tag_count > 0 { @doubted } else { @disputed }
}
