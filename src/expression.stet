// The expressions in tags: how they're written, and what they mean.
import scan { ParseError, Scanner }
import ./value { Number, Value, Variables, describe }

// `written` is for messages.
pub type Expression { pub readonly written: Text, form: Form }

type Form =
  | constant(Value)
  | variable(Text)
  | lookup(Box<Expression>, keys: List<Expression>)
  | joined(List<Expression>)
  | equal(Box<Expression>, Box<Expression>, is_negated: Bool)
  | negated(Box<Expression>)
  | all_of(List<Expression>)
  | any_of(List<Expression>)

pub const name_bytes = ascii_set_where(c => c is 'a'..='z' | 'A'..='Z' | '0'..='9' | '_')
const number_bytes = ascii_set("0123456789.")

pub fn parse_expression(edit input: Scanner) -> Expression fails ParseError {
  parse_or(edit input) catch TooDeep(_) { fail input.error("this expression is nested too deeply") }
}

pub fn parse_name(edit input: Scanner) -> Text fails ParseError {
  name = input.eat_word(name_bytes)
  if name.is_empty() or name[0].is_digit() { fail input.error("expected a name") }
  name
}

// Parses a name that an expression could then use.
pub fn parse_variable_name(edit input: Scanner) -> Text fails ParseError {
  name = parse_name(edit input)
  if name is "and" | "or" | "not" | "true" | "false" | "null" {
    fail input.error("`{name}` can't be the name of a variable")
  }

  name
}

// A string has no escapes. To put a quote in one, use the other kind around it.
pub fn parse_string(edit input: Scanner) -> Text fails ParseError {
  start = token_start(edit input)
  quote = if input.eat("\"") {
    "\""
  } else if input.eat("'") {
    "'"
  } else {
    fail input.error("expected a string in quotes")
  }

  text = input.eat_until_text(quote)
  if not input.eat(quote) {
    fail input.error_at(start, "this string has no closing quote")
  }

  text
}

fn token_start(edit input: Scanner) -> Size {
  _ = input.skip_to_token()
  input.offset()
}

fn since(input: Scanner, start: Size, take form: Form) -> Expression {
  Expression { written: input.text_since(start).trim(), form }
}

fn parse_or(edit input: Scanner) -> Expression {
  start = token_start(edit input)
  var parts: List<Expression> = [parse_and(edit input)]
  while input.eat_keyword("or", name_bytes) { parts.push(parse_and(edit input)) }
  if parts.size == 1 { parts.remove(0) } else { since(input, start, :any_of(parts)) }
}

fn parse_and(edit input: Scanner) -> Expression {
  start = token_start(edit input)
  var parts: List<Expression> = [parse_not(edit input)]
  while input.eat_keyword("and", name_bytes) { parts.push(parse_not(edit input)) }
  if parts.size == 1 { parts.remove(0) } else { since(input, start, :all_of(parts)) }
}

fn parse_not(edit input: Scanner) -> Expression {
  max_depth 200

  start = token_start(edit input)
  if not input.eat_keyword("not", name_bytes) { return parse_comparison(edit input) }
  operand = parse_not(edit input)
  since(input, start, :negated(Box.of(operand)))
}

fn parse_comparison(edit input: Scanner) -> Expression {
  start = token_start(edit input)
  left = parse_join(edit input)
  is_negated = input.eat_token("!=")
  if not is_negated and not input.eat_token("==") { return left }
  right = parse_join(edit input)
  since(input, start, :equal(Box.of(left), Box.of(right), is_negated))
}

fn parse_join(edit input: Scanner) -> Expression {
  start = token_start(edit input)
  var parts: List<Expression> = [parse_lookup(edit input)]
  while input.eat_token("~") { parts.push(parse_lookup(edit input)) }
  if parts.size == 1 { parts.remove(0) } else { since(input, start, :joined(parts)) }
}

fn parse_lookup(edit input: Scanner) -> Expression {
  start = token_start(edit input)
  subject = parse_operand(edit input)
  var keys = List<Expression>()
  loop {
    if input.eat_token(".") {
      name = parse_name(edit input)
      keys.push(Expression { written: name, form: :constant(Value.of_text(name)) })
    } else if input.eat_token("[") {
      keys.push(parse_or(edit input))
      input.expect_token("]")
    } else {
      break
    }
  }

  if keys.is_empty() { subject } else { since(input, start, :lookup(Box.of(subject), keys)) }
}

fn parse_operand(edit input: Scanner) -> Expression {
  if input.eat_token("(") {
    inner = parse_or(edit input)
    input.expect_token(")")
    return inner
  }

  start = token_start(edit input)
  form: Form = match input.peek_byte() {
    some('"' | '\'') => :constant(Value.of_text(parse_string(edit input)))
    some('0'..='9' | '-') => :constant(:number(parse_number(edit input)))
    some('a'..='z' | 'A'..='Z' | '_') => parse_word(edit input)
    else => fail input.error("expected a value")
  }

  since(input, start, form)
}

fn parse_number(edit input: Scanner) -> Number {
  start = input.offset()
  _ = input.eat("-")
  input.skip_while(number_bytes)
  Number.parse(input.text_since(start)) else fail input.error("expected a number")
}

fn parse_word(edit input: Scanner) -> Form {
  if input.eat_keyword("true", name_bytes) { return :constant(:bool(true)) }
  if input.eat_keyword("false", name_bytes) { return :constant(:bool(false)) }
  if input.eat_keyword("null", name_bytes) { return :constant(:null) }
  :variable(parse_variable_name(edit input))
}

pub data Unprintable { message: Text }

pub fn Expression.evaluate(self, variables: Variables) -> Value fails Unprintable {
  claim if @form is :variable(name) { succeeds and identical(result, variables.value_of(name)) }

  match @form {
    :constant(value) => value
    :variable(name) => variables.get(name)
    :lookup(subject, keys) => {
      var value = subject.evaluate(variables)
      for key in keys { value = value.at(key.evaluate(variables)) }
      value
    }
    :joined(parts) => Value.of_text(parts.map(part => part.print(variables)).join(""))
    :equal(left, right, is_negated) =>
      :bool(left.evaluate(variables).equals(right.evaluate(variables)) != is_negated)
    :negated(operand) => :bool(not operand.evaluate(variables).is_true())
    :all_of(parts) => first_or_last(parts, variables, stops_at: false)
    :any_of(parts) => first_or_last(parts, variables, stops_at: true)
  }
}

// `and` and `or` give the value that settled them, so that `title or "Untitled"` is a default.
fn first_or_last(parts: [Expression], variables: Variables, stops_at: Bool) -> Value {
  for part in parts[..parts.size - 1] {
    value = part.evaluate(variables)
    if value.is_true() == stops_at { return value }
  }

  parts[parts.size - 1].evaluate(variables)
}

// Returns the value as plain text. Nothing is escaped until it reaches the page.
pub fn Expression.print(self, variables: Variables) -> Text fails Unprintable {
  value = @evaluate(variables)
  value.printed()
    else fail Unprintable { message: "can't print `{@written}`, which is {describe(value)}" }
}
