// A parsed template: its tokens, nested into a tree.
import ./expression { Expression }
import ./lexer { Kind, Token, tokenize }
import ./origin { Problem, Source }

pub data Node { source: Source, action: Action }

pub type Action =
  | text(Text)
  | print(Expression)
  | choose(List<Branch>, otherwise: List<Node>)
  | repeat(Loop)

pub data Branch { source: Source, condition: Expression, body: List<Node> }
pub data Loop { name: Text, items: Expression, body: List<Node>, if_empty: List<Node> }

pub data Template { body: List<Node> = [] }

pub fn Template.parse(name: Str, text: Str) -> Template fails Problem {
  var parser = Parser { reversed_tokens: tokenize(name, text) }
  parser.reversed_tokens.reverse()
  body = parser.body()
  if parser.reversed_tokens.last() is some(Token { source, kind: :closer(closer) }) {
    fail source.problem("unexpected `{closer.word()}`")
  }

  Template { body }
}

type Parser { reversed_tokens: List<Token> }

// Reads nodes up to the next closing tag, or the end of the template.
fn Parser.body(edit self) -> List<Node> fails Problem {
  var nodes = List<Node>()
  while @reversed_tokens.last() is some(next) and next.kind is not :closer(_) {
    Token { source, kind } = @reversed_tokens.remove(@reversed_tokens.size - 1)
    action = @action(source, kind) catch TooDeep(_) {
      fail source.problem("the tags here are nested too deeply")
    }

    nodes.push(Node { source, action })
  }

  nodes
}

fn Parser.action(edit self, source: Source, take kind: Kind) -> Action {
  max_depth 200

  match take kind {
    :text(text) => :text(text)
    :print(expression) => :print(expression)
    :if_tag(condition) => @choice(source, condition)
    :for_tag(name, items) => {
      body = @body()
      :repeat(Loop { name, items, body, if_empty: @else_body(source, "for") })
    }
    :closer(_) => panic("`body` stops before a closing tag")
  }
}

fn Parser.choice(edit self, start: Source, take first: Expression) -> Action {
  var branches: List<Branch> = [Branch { source: start, condition: first, body: @body() }]
  while @eat("elif") is some(Token { source, kind: :closer(:elif_tag(condition)) }) {
    branches.push(Branch { source, condition, body: @body() })
  }

  :choose(branches, @else_body(start, "if"))
}

// Reads the `else` part, if there is one, and the end of the tag that was opened at `start`.
fn Parser.else_body(edit self, start: Source, tag: Str) -> List<Node> {
  nodes: List<Node> = if @eat("else") is none { [] } else { @body() }
  @end(start, tag)
  nodes
}

// Takes the next token if it's this closing tag.
fn Parser.eat(edit self, word: Str) -> Token? {
  is_next = @reversed_tokens.last()?.kind is some(:closer(closer)) and closer.word() == word
  if is_next { @reversed_tokens.pop() } else { none }
}

fn Parser.end(edit self, start: Source, tag: Str) {
  some(Token { source, kind: :closer(closer) }) =
    @reversed_tokens.pop() else fail start.problem("this `{tag}` has no `end{tag}`")
  if closer.word() != "end{tag}" {
    fail source.problem("expected `end{tag}` for line {start.line}, but found `{closer.word()}`")
  }
}
