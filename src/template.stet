// A parsed template or plan: its tokens, nested into a tree.
import ./expression { Expression }
import ./lexer { Arguments, Dialect, Kind, Token, default_slot, tokenize }
import ./origin { Problem, Source }
import ./whitespace { is_invisible, whitespace }

pub data Node { source: Source, action: Action }

pub type Action =
  | text(Text)
  | print(Expression)
  | choose(List<Branch>, otherwise: List<Node>)
  | repeat(Loop)
  | block(name: Text)
  | parent
  | component(Call)
  | slot(name: Text, fallback: List<Node>)
  | page(PageTag)

pub data Branch { source: Source, condition: Expression, body: List<Node> }
pub data Loop { name: Text, items: Expression, body: List<Node>, if_empty: List<Node> }

// A use of a component, with a fragment for each slot that it fills.
pub data Call { component: Reference, arguments: Arguments, fragments: Fragments }
pub type Fragments = Frozen<Map<Text, Fragment>>
pub data Fragment { source: Source, body: List<Node> }

// A plan's request for a page.
pub data PageTag { template: Reference, arguments: Arguments, path: List<Node> }

// A tag's mention of another template.
pub data Reference { source: Source, name: Text }

pub data Template {
  layout: Reference? = none,
  body: List<Node> = [],
  blocks: Map<Text, List<Node>> = Map(),  // the body of every block, however deeply it's nested
  slots: Set<Text> = Set(),
  calls: List<Call> = [],
  page_templates: List<Reference> = [],  // the templates that a plan names
}

pub fn Template.parse(name: Str, text: Str, dialect: Dialect = :template) -> Template
    fails Problem {
  var parser = Parser {
    reversed_tokens: tokenize(name, text, dialect),
    is_between_pages: dialect is :plan,
  }

  parser.reversed_tokens.reverse()
  layout = parser.layout()
  body = parser.body()
  if parser.reversed_tokens.last() is some(Token { source, kind: :closer(closer) }) {
    fail source.problem("unexpected `{closer.word()}`")
  }

  if layout is not none
      and body.first_where(node => not node.is_invisible() and node.action is not :block(_))
        is some(stray) {
    fail stray.source.problem("this is outside every block, so the layout has no place for it")
  }

  Template { ..parser.template, layout, body }
}

pub fn Template.references(self) -> List<Reference> {
  var references = @calls.map(call => call.component) + @page_templates
  if @layout is some(layout) { references.push(layout) }
  references
}

fn Node.is_invisible(self) -> Bool { @action is :text(text) and is_invisible(text) }

fn Node.is_whitespace(self) -> Bool {
  @action is :text(text) and text.bytes.all(byte => whitespace.has(byte))
}

type Parser {
  reversed_tokens: List<Token>,
  template: Template = Template {},  // what has been found so far
  open_blocks: Size = 0,
  is_between_pages: Bool,  // in a plan, and outside its paths
}

// Takes the `extends` tag, if nothing visible comes before it.
fn Parser.layout(edit self) -> Reference? {
  first = try @reversed_tokens.find_last_where(
    token => not (token.kind is :text(text) and is_invisible(text))
  )
  Token { source, kind: :extends_tag(name) } = @reversed_tokens[first] else return none
  layout = Reference { source, name }
  @reversed_tokens.truncate(first)
  layout
}

// Reads nodes up to the next closing tag, or the end of the template.
fn Parser.body(edit self) -> List<Node> fails Problem {
  var nodes = List<Node>()
  while @reversed_tokens.last() is some(next) and next.kind is not :closer(_) {
    Token { source, kind } = @reversed_tokens.remove(@reversed_tokens.size - 1)
    action = @action(source, kind) catch TooDeep(_) {
      fail source.problem("the tags here are nested too deeply")
    }

    node = Node { source, action }
    if @is_between_pages and node.action is :text(_) | :print(_) and not node.is_whitespace() {
      fail source.problem("a plan can only have text or a value inside a `page`")
    }

    nodes.push(node)
  }

  nodes
}

fn Parser.action(edit self, source: Source, take kind: Kind) -> Action {
  max_depth 200

  match take kind {
    :text(text) => :text(text)
    :print(expression) => :print(expression)
    :if_tag(condition) => @choice(source, condition)
    :for_tag(name, items) => {
      body = @body()
      :repeat(Loop { name, items, body, if_empty: @else_body(source, "for") })
    }
    :extends_tag(_) => fail source.problem("`extends` has to come first in a template")
    :block_tag(name) => @block(source, name)
    :parent_tag if @open_blocks == 0 => fail source.problem("`parent` has to be inside a block")
    :parent_tag => :parent
    :component_tag(name, arguments) => @call(Reference { source, name }, arguments)
    :slot_tag(name) => @slot(source, name)
    :page_tag(name, arguments) => @page(Reference { source, name }, arguments)
    :closer(_) => panic("`body` stops before a closing tag")
  }
}

fn Parser.choice(edit self, start: Source, take first: Expression) -> Action {
  var branches: List<Branch> = [Branch { source: start, condition: first, body: @body() }]
  while @eat("elif") is some(Token { source, kind: :closer(:elif_tag(condition)) }) {
    branches.push(Branch { source, condition, body: @body() })
  }

  :choose(branches, @else_body(start, "if"))
}

fn Parser.block(edit self, start: Source, take name: Text) -> Action {
  if @template.blocks.has(name) {
    fail start.problem("there is already a block named `{name}`")
  }

  @template.blocks[name] = []  // This claims the name, so that a block inside can't use it.
  @open_blocks += 1
  body = @body()
  @open_blocks -= 1
  @end(start, "block")
  @template.blocks[name] = body
  :block(name)
}

fn Parser.call(edit self, take component: Reference, take arguments: Arguments) -> Action {
  var fragments = Map<Text, Fragment>(), loose = @body()
  while @eat("fill") is some(Token { source, kind: :closer(:fill_tag(slot)) }) {
    add_fragment(edit fragments, slot, Fragment { source, body: @body() })
    @end(source, "fill")
    loose.append(@body())
  }

  @end(component.source, "component")
  if loose.first_where(node => not node.is_whitespace()) is some(first) {
    add_fragment(edit fragments, default_slot, Fragment { source: first.source, body: loose })
  }

  call = Call { component, arguments, fragments: Frozen.of(fragments) }
  @template.calls.push(call)
  :component(call)
}

fn add_fragment(edit fragments: Map<Text, Fragment>, slot: Str, take fragment: Fragment) {
  if fragments.has(slot) {
    fail fragment.source.problem("the `{slot}` slot is filled twice")
  }

  fragments[slot] = fragment
}

fn Parser.slot(edit self, start: Source, take name: Text) -> Action {
  @template.slots.add(name)
  fallback = @body()
  @end(start, "slot")
  :slot(name, fallback)
}

fn Parser.page(edit self, take template: Reference, take arguments: Arguments) -> Action {
  if not @is_between_pages {
    fail template.source.problem("a `page` can't be inside another")
  }

  @template.page_templates.push(template)
  @is_between_pages = false
  path = @body()
  @is_between_pages = true
  @end(template.source, "page")
  :page(PageTag { template, arguments, path })
}

// Reads the `else` part, if there is one, and the end of the tag that was opened at `start`.
fn Parser.else_body(edit self, start: Source, tag: Str) -> List<Node> {
  nodes: List<Node> = if @eat("else") is none { [] } else { @body() }
  @end(start, tag)
  nodes
}

// Takes the next token if it's this closing tag.
fn Parser.eat(edit self, word: Str) -> Token? {
  is_next = @reversed_tokens.last()?.kind is some(:closer(closer)) and closer.word() == word
  if is_next { @reversed_tokens.pop() } else { none }
}

fn Parser.end(edit self, start: Source, tag: Str) {
  some(Token { source, kind: :closer(closer) }) =
    @reversed_tokens.pop() else fail start.problem("this `{tag}` has no `end{tag}`")
  if closer.word() != "end{tag}" {
    fail source.problem("expected `end{tag}` for line {start.line}, but found `{closer.word()}`")
  }
}
