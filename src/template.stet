// A parsed template.
import ./expression { Expression }
import ./lexer { Token, tokenize }
import ./origin { Problem, Source }

pub data Node { source: Source, action: Action }

pub type Action = text(Text) | print(Expression)

pub data Template { body: List<Node> }

pub fn Template.parse(name: Str, text: Str) -> Template fails Problem {
  Template { body: tokenize(name, text).map(token => node_from(token)) }
}

fn node_from(token: Token) -> Node {
  action: Action = match token.kind {
    :text(text) => :text(text)
    :print(expression) => :print(expression)
  }

  Node { source: token.source, action }
}
