// Walks the templates and writes the page.
part meaning

import ./expression { Expression }
import ./library { Library }
import ./lineage { Lineage }
import ./origin { Origin, Problem, Source, Trail }
import ./page { Input, Page, input, is_html_name }
import ./template { Branch, Call, Fragments, Loop, Node }
import ./value { Value, Variables, describe }

// A plan's request for a page: where the page goes, and the tags that led to it.
pub data Planned { path: Str, trail: Trail }

// A page goes by its path if a plan asked for it, and otherwise by its template's name.
pub fn render(
  library: Library,
  template: Str,
  variables: Variables,
  planned: Planned? = none,
) -> Page fails Problem {
  claim if succeeds {
    result.inputs == meaning(library, template, variables, planned?.trail)
  }

  claim if succeeds { result.is_tracked() and result.has_harmless_links() }
  claim if succeeds and not is_html_name(planned?.path else template) {
    every given in result.inputs { not given.is_value }
  }

  var renderer = Renderer { library, page: Page.new(planned?.path else template) }
  renderer.template(Scope { lineage: library.lineage(template), variables, trail: planned?.trail })
  renderer.page.check_end()
  take renderer.page
}

// All that gives a template's text its meaning at one point.
data Scope {
  lineage: Frozen<Lineage>,
  variables: Variables,
  block: Version? = none,          // the innermost block
  caller: Frozen<Caller>? = none,  // none in the page itself, which isn't a component
  trail: Trail = none,
}

// One template's version of a block. Every version gets the variables of the place where the block
// is shown, so a loop around `parent` doesn't change what the parent sees.
data Version { name: Text, level: Size, variables: Variables }

// What a component was given for its slots, and the scope in which that was written.
data Caller { fragments: Fragments, scope: Scope }

fn Scope.at(self, source: Source) -> Origin { Origin { source, trail: @trail } }

fn Scope.evaluate(self, source: Source, expression: Expression) -> Value fails Problem {
  expression.evaluate(@variables) catch e { fail @at(source).problem(e.message) }
}

// This keeps the renderer within the stack.
const max_tag_depth = 3000

// `room` is how many more tags can be entered.
type Renderer { library: read Library, page: Page, room: Size = max_tag_depth }

// Renders the last layout of the scope's lineage, whose blocks bring in the other templates.
fn Renderer.template(edit self, scope: Scope) {
  claim if succeeds { @added(old self, @at(scope).template(0, scope.trail)) }

  var trail = scope.trail
  for template in scope.lineage.templates {
    layout = template.layout else return @body(template.body, Scope { ..scope, trail })
    trail = Origin { source: layout.source, trail }.follow(:extends(layout.name))
  }
}

fn Renderer.body(edit self, nodes: [Node], scope: Scope) fails Problem {
  claim if succeeds { @added(old self, @at(scope).body(nodes)) }

  for node in nodes {
    if @room == 0 {
      fail scope.at(node.source).problem("this is nested too deeply, and may lead back to itself")
    }

    @room -= 1
    @node(node, scope)
    @room += 1
  }
}

fn Renderer.node(edit self, node: Node, scope: Scope) {
  claim if succeeds { @added(old self, @at(scope).node(node)) }

  origin = scope.at(node.source)
  match node.action {
    :text(text) => @page.add_markup(text, origin)
    :print(expression) => {
      text = expression.print(scope.variables) catch e { fail origin.problem(e.message) }
      @page.add_value(text, origin)
    }
    :choose(branches, otherwise) => @choose(branches, otherwise, scope)
    :repeat(repeated) => @repeat(repeated, origin, scope)
    :block(name) => @block(name, origin, scope)
    :parent => @parent(origin, scope)
    :component(call) => @component(call, origin, scope)
    :slot(name, fallback) => @slot(name, fallback, origin, scope)
    :page(_) => panic("the lexer only allows `page` in a plan")
  }
}

fn Renderer.block(edit self, name: Str, origin: Origin, scope: Scope) {
  claim if succeeds {
    @added(old self, @at(scope).version(name, 0, scope.variables, origin.follow(:block(name))))
  }

  level = scope.lineage.winning_level(name) else panic("the tag's own template has this block")
  @version(Version { name, level, variables: scope.variables }, origin.follow(:block(name)), scope)
}

fn Renderer.parent(edit self, origin: Origin, scope: Scope) {
  claim if succeeds { @added(old self, @at(scope).parent(origin)) }

  block = scope.block else panic("the parser only allows `parent` inside a block")
  level = scope.lineage.parent_level(block.name, block.level)
    else fail origin.problem("no layout above this template has a block named `{block.name}`")
  @version(Version { ..block, level }, origin.follow(:parent), scope)
}

fn Renderer.version(edit self, block: Version, trail: Trail, scope: Scope) {
  claim if succeeds {
    @added(old self, @at(scope).version(block.name, block.level, block.variables, trail))
  }

  body = scope.lineage.templates[block.level].blocks[block.name]
  @body(body, Scope { ..scope, variables: block.variables, block, trail })
}

// A component starts a new scope, so it sees nothing of its caller's but the arguments.
fn Renderer.component(edit self, call: Call, origin: Origin, scope: Scope) {
  claim if succeeds { @added(old self, @at(scope).component(call, origin)) }

  @template(Scope {
    lineage: @library.lineage(call.component.name),
    variables: component_variables(call, scope.variables, origin),
    caller: Frozen.of(Caller { fragments: call.fragments, scope }),
    trail: origin.follow(:component(call.component.name)),
  })
}

fn component_variables(call: Call, outer: Variables, origin: Origin) -> Variables fails Problem {
  // It sees its arguments and `filled`, and nothing else.
  claim if succeeds {
    every name: Text {
      name == "filled"
        or if call.arguments.get(name) is some(argument) {
          identical(result.value_of(name), argument.evaluate(outer))
        } else {
          result.value_of(name) is :missing
        }
    }
  }

  var names = Map<Text, Value>(), filled = Map<Text, Value>()
  for name, argument in call.arguments {
    names[name] = argument.evaluate(outer) catch e { fail origin.problem(e.message) }
  }

  for slot, _ in call.fragments.value { filled[slot] = :bool(true) }
  names["filled"] = Value.of_fields(filled)
  Variables(names)
}

// A fragment is rendered here, and not when it's passed, so that its values are escaped once, for
// the place where the slot is. Its variables, blocks and slots are all its author's.
fn Renderer.slot(edit self, name: Str, fallback: [Node], origin: Origin, scope: Scope) {
  claim if succeeds { @added(old self, @at(scope).slot(name, fallback, origin)) }

  if scope.caller is some(caller) and caller.fragments.value.get(name) is some(fragment) {
    @body(fragment.body, Scope { ..caller.scope, trail: origin.follow(:slot(name)) })
  } else {
    @body(fallback, scope)
  }
}

fn Renderer.choose(edit self, branches: [Branch], otherwise: [Node], scope: Scope) {
  claim if succeeds { @added(old self, @at(scope).choice(branches, otherwise)) }

  for branch in branches {
    if scope.evaluate(branch.source, branch.condition).is_true() {
      return @body(branch.body, scope)
    }
  }

  @body(otherwise, scope)
}

fn Renderer.repeat(edit self, repeated: Loop, origin: Origin, scope: Scope) {
  claim if succeeds { @added(old self, @at(scope).repetition(repeated, origin)) }

  items = loop_items(repeated, scope.variables, origin)
  if items.value.is_empty() { @body(repeated.if_empty, scope) }
  spec before = self
  for index in 0..items.value.size {
    invariant @added(before, before.at(scope).items(repeated, items, index, origin))

    variables = item_variables(scope.variables, repeated.name, items.value, index)
    trail = origin.follow(:item(index, repeated.items.written))
    @body(repeated.body, Scope { ..scope, variables, trail })
  }
}

pub fn loop_items(repeated: Loop, variables: Variables, origin: Origin) -> Frozen<List<Value>>
    fails Problem {
  value = repeated.items.evaluate(variables) catch e { fail origin.problem(e.message) }
  if value is :list(items) { return items }
  fail origin.problem("can't loop over `{repeated.items.written}`, which is {describe(value)}")
}

pub fn item_variables(outer: Variables, name: Str, items: [Value], index: Size) -> Variables {
  require index < items.size
  claim name == "loop" or identical(result.value_of(name), items[index])
  claim every other: Text {
    other == name or other == "loop" or identical(result.value_of(other), outer.value_of(other))
  }

  var names = Map<Text, Value>()
  names[name] = items[index]
  names["loop"] = loop_position(index + 1, items.size)
  outer.adding(names)
}

fn loop_position(index: Int, size: Int) -> Value {
  Value.of_fields(Map.of_pairs([
    ("index", Value.of_int(index)),
    ("first", :bool(index == 1)),
    ("last", :bool(index == size)),
  ]))
}
