// Walks the templates and writes the page.
import ./expression { Expression }
import ./library { Library }
import ./origin { Origin, Problem, Source, Trail }
import ./page { Page }
import ./template { Branch, Loop, Node }
import ./value { Value, Variables, describe }

pub fn render(library: Library, page_name: Str, variables: Variables) -> Page fails Problem {
  var renderer = Renderer { page: Page.new() }
  renderer.body(library.template(page_name).body, Scope { variables })
  renderer.page.check_end()
  take renderer.page
}

// All that gives a template's text its meaning at one point.
data Scope { variables: Variables, trail: Trail = none }

fn Scope.at(self, source: Source) -> Origin { Origin { source, trail: @trail } }

fn Scope.evaluate(self, source: Source, expression: Expression) -> Value fails Problem {
  expression.evaluate(@variables) catch e { fail @at(source).problem(e.message) }
}

type Renderer { page: Page }

fn Renderer.body(edit self, nodes: [Node], scope: Scope) fails Problem {
  for node in nodes { @node(node, scope) }
}

fn Renderer.node(edit self, node: Node, scope: Scope) {
  origin = scope.at(node.source)
  match node.action {
    :text(text) => @page.add_markup(text, origin)
    :print(expression) => {
      text = expression.print(scope.variables) catch e { fail origin.problem(e.message) }
      @page.add_value(text, origin)
    }
    :choose(branches, otherwise) => @choose(branches, otherwise, scope)
    :repeat(repeated) => @repeat(repeated, origin, scope)
  }
}

fn Renderer.choose(edit self, branches: [Branch], otherwise: [Node], scope: Scope) {
  for branch in branches {
    if scope.evaluate(branch.source, branch.condition).is_true() {
      return @body(branch.body, scope)
    }
  }

  @body(otherwise, scope)
}

fn Renderer.repeat(edit self, repeated: Loop, origin: Origin, scope: Scope) {
  value = scope.evaluate(origin.source, repeated.items)
  :list(items) = value else fail origin.problem(
    "can't loop over `{repeated.items.written}`, which is {describe(value)}"
  )

  if items.value.is_empty() { @body(repeated.if_empty, scope) }
  for index, item in items.value {
    position = loop_position(index + 1, items.value.size)
    variables = scope.variables.adding(Map.of_pairs([(repeated.name, item), ("loop", position)]))
    trail = origin.follow("item {index + 1} of {repeated.items.written}")
    @body(repeated.body, Scope { ..scope, variables, trail })
  }
}

fn loop_position(index: Int, size: Int) -> Value {
  Value.of_fields(Map.of_pairs([
    ("index", Value.of_int(index)),
    ("first", :bool(index == 1)),
    ("last", :bool(index == size)),
  ]))
}
