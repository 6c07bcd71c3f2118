// Splits a template into text and tags, and drops the whitespace that only lays out the tags.
import scan { LineIndex, ParseError, Scanner }
import ./expression {
  Expression, name_bytes, parse_expression, parse_name, parse_string, parse_variable_name,
}
import ./origin { Problem, Source }
import ./whitespace { indentation, whitespace }

pub data Token { source: Source, kind: Kind }

pub type Kind =
  | text(Text)  // never more than one line, so that it has one source
  | print(Expression)
  | if_tag(Expression)
  | for_tag(name: Text, items: Expression)
  | extends_tag(layout: Text)
  | block_tag(name: Text)
  | parent_tag
  | component_tag(name: Text, Arguments)
  | slot_tag(name: Text)
  | page_tag(template: Text, Arguments)
  | closer(Closer)

pub type Arguments = Map<Text, Expression>

// The slot for whatever a `component` tag holds outside its `fill` tags.
pub const default_slot = "default"

// A tag that ends a body, and may begin the next.
pub type Closer = elif_tag(Expression) | else_tag | fill_tag(slot: Text) | end_tag(name: Text)

pub fn Closer.word(self) -> Text {
  match self {
    :elif_tag(_) => "elif"
    :else_tag => "else"
    :fill_tag(_) => "fill"
    :end_tag(name) => "end{name}"
  }
}

// What stands between two runs of text.
type Markup = token(Kind) | comment | verbatim | end_verbatim

// Whether a line that has nothing else on it is left out of the page.
table hides_its_line(markup: Markup) -> Bool {
  :token(:print(_) | :parent_tag) => false
  else                            => true
}

// A plan is written like a template, but with another set of tags.
pub type Dialect = template | plan

table has_tag(dialect: Dialect, word: Str) -> Bool {
  :template | "page" => false
  :plan     | "extends" or "block" or "parent" or "component" or "slot" or "verbatim" => false
  _         | _      => true
}

pub fn tokenize(name: Str, text: Str, dialect: Dialect) -> List<Token> fails Problem {
  template = Frozen.of(copy name)
  source = text.trim_prefix("\u{feff}")
  var lexer = Lexer { template, dialect, input: scan.new(source), lines: LineIndex.new(source) }
  lexer.read_all() catch e { fail Source { template, line: e.line }.problem(e.message) }
  take lexer.tokens
}

type Lexer {
  template: Frozen<Text>,
  dialect: Dialect,
  input: Scanner,
  lines: LineIndex,
  tokens: List<Token> = [],
  verbatim_start: Size? = none,
}

fn Lexer.read_all(edit self) fails ParseError {
  while not @input.is_at_end() {
    text_start = @input.offset()
    @skip_text()
    if @input.is_at_end() {
      @add_text(text_start, @input.offset())
    } else {
      @read_markup(text_start)
    }
  }

  if @verbatim_start is some(start) {
    fail @input.error_at(start, "this `verbatim` has no `endverbatim`")
  }
}

fn Lexer.skip_text(edit self) {
  loop {
    _ = @input.eat_until('{')
    if @input.is_at_end() or @is_at_markup() { return }
    _ = @input.eat("\{")
  }
}

fn Lexer.is_at_markup(self) -> Bool {
  if @verbatim_start is none { return @input.rest.bytes is ['{', '{' | '%' | '#', ..] }
  var ahead = copy @input
  (ahead.eat("\{%-") or ahead.eat("\{%")) and ahead.eat_keyword("endverbatim", name_bytes)
}

// Reads a tag or a comment, and adds it after the text that began at `text_start`.
fn Lexer.read_markup(edit self, text_start: Size) {
  start = @input.offset()
  markup = parse_markup(edit @input, @dialect)
  written = @input.text_since(start)

  var text = @input.text[text_start..start]
  if hides_its_line(markup) and @is_alone_on_line(start) {
    text = text.trim_end_chars(indentation)
    _ = @input.eat_until('\n')
    _ = @input.eat("\n")
  }

  if begins_with_dash(written[2..]) { text = text.trim_end_chars(whitespace) }
  if written[..written.size - 2].ends_with("-") { @input.skip_while(whitespace) }
  @add_text(text_start, text_start + text.size)

  match take markup {
    :token(kind) => @add(start, kind)
    :comment => {}
    :verbatim => @verbatim_start = start
    :end_verbatim => if @verbatim_start.take() is none {
      fail @input.error_at(start, "unexpected `endverbatim`")
    }
  }
}

// Whether the markup that began at `start`, and has just been read, has its line to itself.
fn Lexer.is_alone_on_line(self, start: Size) -> Bool {
  before = @input.text[..start].trim_end_chars(indentation)
  after = @input.rest.trim_start_chars(indentation)
  (before.is_empty() or before.ends_with("\n"))
    and after.bytes is [] | ['\n', ..] | ['\r', '\n', ..]
}

// The dash needs whitespace after it, so that `{{-1}}` is a number.
fn begins_with_dash(inside: Str) -> Bool {
  inside.bytes is ['-', next, ..] and whitespace.has(next)
}

fn Lexer.add_text(edit self, start: Size, end: Size) {
  var at = start
  while at < end {
    line_end = if @input.text[at..end].find('\n') is some(index) { at + index + 1 } else { end }
    @add(at, :text(copy @input.text[at..line_end]))
    at = line_end
  }
}

fn Lexer.add(edit self, offset: Size, take kind: Kind) {
  @tokens.push(Token { source: Source { template: @template, line: @lines.line_at(offset) }, kind })
}

fn parse_markup(edit input: Scanner, dialect: Dialect) -> Markup {
  start = input.offset()
  if input.eat("\{#") {
    comment = input.eat_until_text("#}")
    if not input.eat("#}") { fail comment_error(input, start, "has no closing #}") }
    if comment.contains("\{#") { fail comment_error(input, start, "holds another \{#") }
    return :comment
  }

  is_print = input.eat("\{\{")
  if not is_print { input.expect_token("\{%") }
  if begins_with_dash(input.rest) { input.expect_token("-") }
  markup: Markup = if is_print {
    :token(:print(parse_expression(edit input)))
  } else {
    parse_tag(edit input, dialect)
  }

  end = if is_print { "}}" } else { "%}" }
  if not input.eat_token("-{end}") { input.expect_token(end) }
  markup
}

// Minified CSS such as `@media print{#nav{…}}` looks like the start of a comment.
fn comment_error(input: Scanner, start: Size, fault: Str) -> ParseError {
  input.error_at(start, "this comment {fault}; if it isn't a comment, put it in `verbatim`")
}

fn parse_tag(edit input: Scanner, dialect: Dialect) -> Markup {
  word = input.eat_word(name_bytes)
  if not has_tag(dialect, word) {
    fail input.error("a {dialect.name} can't have the tag `{word}`")
  }

  kind: Kind = match word {
    "if" => :if_tag(parse_expression(edit input))
    "elif" => :closer(:elif_tag(parse_expression(edit input)))
    "else" => :closer(:else_tag)
    "for" => parse_for(edit input)
    "extends" => :extends_tag(parse_string(edit input))
    "block" => :block_tag(parse_name(edit input))
    "parent" => :parent_tag
    "component" =>
      :component_tag(parse_string(edit input), parse_arguments(edit input, has_slots: true))
    "fill" => :closer(:fill_tag(parse_name(edit input)))
    "slot" => :slot_tag(if is_at_name(edit input) { parse_name(edit input) } else { default_slot })
    "page" => :page_tag(parse_string(edit input), parse_arguments(edit input, has_slots: false))
    "endif" | "endfor" | "endblock" | "endcomponent" | "endfill" | "endslot" | "endpage" =>
      :closer(:end_tag(word.trim_prefix("end")))
    "verbatim" => return :verbatim
    "endverbatim" => return :end_verbatim
    "" => fail input.error("expected the name of a tag")
    else => fail input.error("there is no tag named `{word}`")
  }

  :token(kind)
}

fn parse_for(edit input: Scanner) -> Kind {
  name = parse_variable_name(edit input)
  if name == "loop" {
    fail input.error("`loop` is taken: it holds the position in the list")
  }

  if not input.eat_keyword("in", name_bytes) { fail input.error("expected `in`") }
  :for_tag(name, parse_expression(edit input))
}

fn parse_arguments(edit input: Scanner, has_slots: Bool) -> Arguments {
  var arguments = Arguments()
  while is_at_name(edit input) {
    name = parse_variable_name(edit input)
    if has_slots and name == "filled" {
      fail input.error("`filled` is taken: it says which slots are filled")
    }

    if arguments.has(name) { fail input.error("`{name}` is given twice") }
    input.expect_token("=")
    arguments[name] = parse_expression(edit input)
  }

  arguments
}

fn is_at_name(edit input: Scanner) -> Bool {
  input.skip_to_token() is some(byte) and name_bytes.has(byte)
}
