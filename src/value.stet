// The data that templates work with. Values share their contents, so they're cheap to copy.
import json

pub type Fields = Frozen<Map<Text, Value>>

pub type Value =
  | missing  // what a name or a field gives if there's no such thing
  | null
  | bool(Bool)
  | number(Number)
  | text(Frozen<Text>)
  | list(Frozen<List<Value>>)
  | object(Fields)

// A number is printed as it was written, so that 4.50 keeps its zero and a long id isn't rounded.
pub type Number { written: Text }

pub fn Number.parse(written: Str) -> Number? {
  _ = json.parse(written) catch _ { return none }
  Number { written }
}

fn Number.normalized(self) -> Text {
  json.normalize(@written) catch _ { panic("a Number holds a JSON number") }
}

pub fn Value.of_int(number: Int) -> Value { :number(Number { written: "{number}" }) }
pub fn Value.of_text(take text: Text) -> Value { :text(Frozen.of(text)) }
pub fn Value.of_fields(take fields: Map<Text, Value>) -> Value { :object(Frozen.of(fields)) }

pub fn Value.is_true(self) -> Bool {
  match self {
    :missing | :null => false
    :bool(is_true) => is_true
    :number(number) => number.normalized() != "0"
    :text(text) => not text.value.is_empty()
    :list(items) => not items.value.is_empty()
    :object(fields) => not fields.value.is_empty()
  }
}

pub fn Value.equals(self, other: Value) -> Bool {
  match (self, other) {
    (:missing | :null, :missing | :null) => true
    (:number(left), :number(right)) => left.normalized() == right.normalized()
    (:list(left), :list(right)) => have_equal_items(left.value, right.value)
    (:object(left), :object(right)) => left.value.size == right.value.size
      and left.value.all(
        (name, field) => right.value.get(name) is some(same) and field.equals(same)
      )
    else => self == other
  }
}

fn have_equal_items(left: [Value], right: [Value]) -> Bool {
  if left.size != right.size { return false }
  for index, item in left {
    if not item.equals(right[index]) { return false }
  }

  true
}

// Returns an object's field or a list's item.
pub fn Value.at(self, key: Value) -> Value {
  match (self, key) {
    (:object(fields), :text(name)) => fields.value.get(name.value) else :missing
    (:list(items), :number(number)) => {
      index = number.normalized().to_int() else return :missing
      items.value.get(index) else :missing
    }
    else => :missing
  }
}

// Returns none for a value that has no sensible form in a page.
pub fn Value.printed(self) -> Text? {
  match self {
    :bool(is_true) => "{is_true}"
    :number(number) => number.written
    :text(text) => text.value
    :missing | :null | :list(_) | :object(_) => none
  }
}

pub table describe(value: Value) -> Str {
  :missing   => "missing"
  :null      => "null"
  :bool(_)   => "true or false"
  :number(_) => "a number"
  :text(_)   => "text"
  :list(_)   => "a list"
  :object(_) => "an object"
}

// The names that a template can use at some point. An inner name hides an outer one.
pub type Variables { names: Fields, outer: Frozen<Variables>? = none }

pub fn Variables.new(take names: Map<Text, Value>) -> Variables {
  Variables { names: Frozen.of(names) }
}

pub fn Variables.adding(self, take names: Map<Text, Value>) -> Variables {
  Variables { names: Frozen.of(names), outer: Frozen.of(self) }
}

pub spec fn Variables.value_of(self, name: Str) -> Value {
  if @names.value.has(name) { return @names.value[name] }
  outer = @outer else return :missing
  outer.value.value_of(name)
}

pub fn Variables.get(self, name: Str) -> Value {
  claim identical(result, @value_of(name))

  if @names.value.get(name) is some(value) { return value }
  if @outer is some(outer) { outer.value.get(name) } else { :missing }
}

// This keeps the functions that walk a value within the stack.
const max_data_depth = 1000

// Reads a data file: a JSON object, each of whose fields becomes a variable.
pub fn Variables.parse(source: [u8]) -> Variables fails json.Error {
  document = json.parse_with(source, json.Options { max_depth: max_data_depth })
  Variables(fields_from(document.root().entries()))
}

fn fields_from(members: json.Members) -> Map<Text, Value> {
  var fields = Map<Text, Value>()
  for member in copy members { fields[member.name] = value_from(member.value) }
  fields
}

fn value_from(node: json.Node) -> Value {
  match node.value() {
    :null => :null
    :bool(is_true) => :bool(is_true)
    :number(written) => :number(Number { written })
    :text(text) => Value.of_text(text)
    :list(items) => :list(Frozen.of(items.map(item => value_from(item))))
    :object(members) => Value.of_fields(fields_from(members))
    :missing | :raw => panic("the whole document has been parsed")
  }
}
