// Follows the page's HTML as a browser's tokenizer would, to know where the next byte lands.
//
// The modes are those of the HTML standard, merged where the difference doesn't move the start or
// the end of anything.
import ./doubt { Doubts }
import ./nesting { Nesting, Reading, is_code_element }
import ./whitespace { is_html_space }

pub table Quote | byte: u8 {
  double        | '"'
  single        | '\''
}

pub type Mode =
  | text
  | tag_open      // after <
  | end_tag_open  // after </
  | tag_name
  | before_attribute
  | attribute_name
  | after_attribute_name
  | before_value
  | quoted_value(Quote)
  | unquoted_value
  | declaration  // after <!, <? or a </ with no name, such as a doctype
  | comment
  | cdata
  | text_element          // in <title> or <textarea>, which hold text but no tags
  | text_element_tag      // after a < there, which may begin the end tag
  | code_element(Script)  // in <script>, <style> and the like

// After `<!--` and then `<script`, a `</script>` doesn't end a script.
pub type Script = plain | in_comment | in_nested_script

// What has just ended, when a byte changes the mode.
pub type Ended =
  | tag_open  // the < that may begin a tag
  | attribute_name
  | attribute_value
  | other

pub type Tokenizer {
  pub readonly mode: Mode = :text,
  pub readonly recent: List<u8> = [],  // what has been read since the mode last changed
  pub readonly previous: u8 = 0,       // the last byte, whatever mode it was in
  pub readonly tag: Text = "",         // the latest tag's name, in lower case
  is_end_tag: Bool = false,
  pub readonly attribute: Text = "",            // the latest attribute's name, in lower case
  pub readonly attribute_value: List<u8> = [],  // the latest that has ended, as it was written
  pub readonly is_in_reference: Bool = false,
  pub readonly drops_line_break: Bool = false,  // whether the last byte ended a tag such as <pre>
  pub readonly nesting: Nesting = Nesting.new(),
  pub readonly doubts: Doubts = Doubts.new(),
  pub readonly history: ProofOnly<List<u8>> = proof_only([]),  // every byte that has been read
}

pub fn Tokenizer.new() -> Tokenizer { Tokenizer {} }

pub fn ends_name(byte: u8) -> Bool { is_html_space(byte) or byte is '/' | '>' }

// Returns none if the byte leaves the mode as it is.
pub inline fn Tokenizer.read_byte(edit self, byte: u8) -> Ended? {
  claim @history == old @history + [byte]
  claim (result is none) == (@mode == old @mode)
  claim if old @mode is :quoted_value(quote) and byte != quote.byte {
    @mode == old @mode and @recent == old @recent + [byte]
  } else if @mode is :quoted_value(quote) {
    byte == quote.byte and @recent.is_empty()
  }

  claim if old @mode is :text | :text_element and byte != '<' { @mode == old @mode }

  if @doubts.is_watching() {
    if @doubts.is_at_noscript_end() and ends_name(byte) { @end_noscript() }
    @doubts.read_byte(@previous, byte)
  }

  @drops_line_break = false
  next = if byte == '>' and @is_in_tag() { @finish_tag() } else { @mode_after(byte) }

  // Where `<![CDATA[` may be a comment instead, that ends at the first `>`.
  if byte == '>' and next is :cdata and @nesting.cdata_reading() is :unknown {
    @doubts.dispute("<![CDATA[")
  }

  @is_in_reference =
    byte == '&' or (@is_in_reference and (byte.is_letter() or byte.is_digit() or byte == '#'))
  @previous = byte
  @history = proof_only(@history + [byte])
  if next != @mode { return @change_mode(next, byte) }
  @recent.push(byte)
  none
}

// With scripts on, the element ends here, wherever its tags have led the tokenizer.
fn Tokenizer.end_noscript(edit self) {
  is_at_end_tag = @mode is :tag_name and @is_end_tag and @recent_name() == "noscript"
  @doubts.end_noscript(is_at_end_tag)
  @nesting.end_noscript()
}

fn Tokenizer.change_mode(edit self, next: Mode, byte: u8) -> Ended {
  ended = @end_mode(next)
  @mode = next
  @recent.clear()
  if next is :tag_name | :attribute_name | :unquoted_value | :declaration | :text_element_tag {
    @recent.push(byte)
  }

  // The dashes of a script's `<!--` count toward a `-->`.
  if next is :code_element(:in_comment) and byte == '-' { @recent.extend("--") }
  ended
}

// Keeps what is needed later from the mode that has just ended.
fn Tokenizer.end_mode(edit self, next: Mode) -> Ended {
  match @mode {
    :tag_open => {
      @is_end_tag = next is :end_tag_open
      return :tag_open
    }
    :tag_name if next is :before_attribute => @tag = @recent_name()
    :attribute_name => {
      @attribute = @recent_name()
      return :attribute_name
    }
    :quoted_value(_) | :unquoted_value => {
      swap(edit @attribute_value, edit @recent)
      return :attribute_value
    }
    :text_element_tag | :code_element(_) if next is :text | :before_attribute => {
      @is_end_tag = true
      @doubts.end_text()
      if next is :text { @nesting.end(@tag) }
    }
    else => {}
  }

  :other
}

// Reads the `>` of a tag, and returns the mode for what follows it.
fn Tokenizer.finish_tag(edit self) -> Mode {
  if @mode is :tag_name { @tag = @recent_name() }
  if @is_end_tag {
    @nesting.end(@tag)
    return :text
  }

  reading = @nesting.start(@tag, @is_self_closing())
  if @tag == "noscript" and reading is not :foreign { @doubts.begin_noscript() }
  @drops_line_break = @tag is "pre" | "textarea" | "listing" and reading is not :foreign
  mode = mode_inside(@tag, reading)
  if reading is :unknown and mode is not :text { @doubts.begin_text("<{@tag}>") }
  mode
}

fn mode_inside(name: Str, reading: Reading) -> Mode {
  if reading is :foreign { return :text }
  if is_code_element(name) { return :code_element(:plain) }
  if name is "title" | "textarea" { :text_element } else { :text }
}

fn Tokenizer.is_in_tag(self) -> Bool {
  @mode is :tag_name | :before_attribute | :attribute_name | :after_attribute_name | :before_value
    | :unquoted_value
}

fn Tokenizer.is_self_closing(self) -> Bool { @mode is :before_attribute and @previous == '/' }

fn Tokenizer.recent_name(self) -> Text { @recent.lower_ascii().utf8_lossy() }

pub fn Tokenizer.mode_after(self, byte: u8) -> Mode {
  match @mode {
    :text => if byte == '<' { :tag_open } else { :text }
    :tag_open => match byte {
      'a'..='z' | 'A'..='Z' => :tag_name
      '/' => :end_tag_open
      '!' | '?' => :declaration
      '<' => :tag_open
      else => :text
    }
    :end_tag_open => if byte.is_letter() {
      :tag_name
    } else if byte == '>' {
      :text
    } else {
      :declaration
    }
    :quoted_value(quote) => if byte == quote.byte { :before_attribute } else { @mode }
    :declaration | :comment | :cdata => @mode_in_declaration(byte)
    :text_element => if byte == '<' { :text_element_tag } else { :text_element }
    :text_element_tag if @is_end_of_element(byte) => mode_after_name(byte)
    :text_element_tag => if byte.is_letter() or byte is '<' | '/' { @mode } else { :text_element }
    :code_element(script) => @mode_in_code(script, byte)
    else => @mode_in_tag(byte)
  }
}

fn Tokenizer.mode_in_tag(self, byte: u8) -> Mode {
  match @mode {
    :tag_name => if ends_name(byte) { :before_attribute } else { :tag_name }
    :before_attribute => if ends_name(byte) { :before_attribute } else { :attribute_name }
    :attribute_name | :after_attribute_name => match byte {
      '=' => :before_value
      '/' => :before_attribute
      else => if is_html_space(byte) { :after_attribute_name } else { :attribute_name }
    }
    :before_value => match byte {
      '"' => :quoted_value(:double)
      '\'' => :quoted_value(:single)
      else => if is_html_space(byte) { :before_value } else { :unquoted_value }
    }
    else => if is_html_space(byte) { :before_attribute } else { :unquoted_value }
  }
}

fn Tokenizer.mode_in_declaration(self, byte: u8) -> Mode {
  match @mode {
    :declaration if not @is_end_tag and byte == '-' and @recent == "!-".bytes => :comment
    :declaration
      if not @is_end_tag
        and byte == '['
        and @recent == "![CDATA".bytes => if @nesting.cdata_reading() is :html {
          :declaration
        } else {
          :cdata
        }
    :declaration if byte == '>' => :text

    // `<!-->` and `<!--->` are whole comments.
    :comment if byte == '>' and (@recent is [] | ['-'] or @has_just_read("--")) => :text
    :comment if byte == '>' and @has_just_read("--!") => :text
    :cdata if byte == '>' and @has_just_read("]]") => :text
    else => @mode
  }
}

fn Tokenizer.mode_in_code(self, script: Script, byte: u8) -> Mode {
  if @tag == "plaintext" { return @mode }  // It has no end tag.
  if @is_end_of_element(byte) {
    return if script is :in_nested_script {
      :code_element(:in_comment)
    } else {
      mode_after_name(byte)
    }
  }

  if @tag != "script" { return @mode }
  match script {
    :plain if byte == '-' and @has_just_read("<!-") => :code_element(:in_comment)
    :in_comment if ends_name(byte) and @has_just_read("<script") => :code_element(:in_nested_script)
    _ if byte == '>' and @has_just_read("--") => :code_element(:plain)
    else => @mode
  }
}

fn mode_after_name(byte: u8) -> Mode {
  if byte == '>' { :text } else { :before_attribute }
}

pub fn Tokenizer.is_end_of_element(self, byte: u8) -> Bool {
  ends_name(byte) and @has_just_read("</{@tag}")
}

pub fn Tokenizer.has_just_read(self, text: [u8]) -> Bool {
  @recent.last_items(text.size).equals_no_case_ascii(text)
}

// Names what a page would leave open if it ended here.
pub fn Tokenizer.unfinished_part(self) -> Text {
  match @mode {
    :declaration | :comment | :cdata => "an HTML comment or declaration"
    :text_element | :text_element_tag | :code_element(_) => "<{@tag}>"
    :quoted_value(_) => "the {@attribute} attribute of <{@tag}>"
    else => "a tag"
  }
}
