// Splits a template into text and tags.
import scan { LineIndex, ParseError, Scanner }
import ./expression { Expression, parse_expression }
import ./origin { Problem, Source }

pub data Token { source: Source, kind: Kind }

pub type Kind =
  | text(Text)  // never more than one line, so that it has one source
  | print(Expression)

pub fn tokenize(name: Str, text: Str) -> List<Token> fails Problem {
  template = Frozen.of(copy name)
  var lexer = Lexer { template, input: scan.new(text), lines: LineIndex.new(text) }
  lexer.read_all() catch e { fail Source { template, line: e.line }.problem(e.message) }
  take lexer.tokens
}

type Lexer { template: Frozen<Text>, input: Scanner, lines: LineIndex, tokens: List<Token> = [] }

fn Lexer.read_all(edit self) fails ParseError {
  _ = @input.eat("\u{feff}")
  while not @input.is_at_end() {
    text_start = @input.offset()
    @skip_text()
    @add_text(text_start, @input.offset())
    if not @input.is_at_end() { @read_markup() }
  }
}

fn Lexer.skip_text(edit self) {
  loop {
    _ = @input.eat_until('{')
    if @input.rest.bytes is [] | ['{', '{' | '#', ..] { return }
    _ = @input.eat("\{")
  }
}

fn Lexer.read_markup(edit self) {
  start = @input.offset()
  if @input.eat("\{#") {
    _ = @input.eat_until_text("#}")
    if not @input.eat("#}") {
      fail @input.error_at(start, "this comment has no closing #}")
    }
  } else {
    _ = @input.eat("\{\{")
    expression = parse_expression(edit @input)
    @input.expect_token("}}")
    @add(start, :print(expression))
  }
}

fn Lexer.add_text(edit self, start: Size, end: Size) {
  var at = start
  while at < end {
    line_end = if @input.text[at..end].find('\n') is some(index) { at + index + 1 } else { end }
    @add(at, :text(copy @input.text[at..line_end]))
    at = line_end
  }
}

fn Lexer.add(edit self, offset: Size, take kind: Kind) {
  @tokens.push(Token { source: Source { template: @template, line: @lines.line_at(offset) }, kind })
}
