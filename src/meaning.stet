// What templates mean: the markup and the values that they give the page, in order, each with its
// origin. This never runs, but the renderer is proved to agree with it.
part of render

// A template that has one has no meaning.
pub data Mistake {}

pub spec fn meaning(library: Library, template: Str, variables: Variables, trail: Trail) -> [Input]
    fails Mistake {
  if library.lineage(template) returns lineage {
    scope = Scope { lineage, variables, trail }
    return Setting { library, room: max_tag_depth, scope }.template(0, trail)
  }

  fail Mistake {}
}

// Where some nodes are being shown. `room` is how many more tags can be entered.
spec data Setting { library: Library, room: Size, scope: Scope }

spec fn Setting.inside(self, scope: Scope) -> Setting { Setting { ..self, scope } }

// A template shows the body of the first one, from `level` up, that extends no other.
spec fn Setting.template(self, level: Int, trail: Trail) -> [Input] fails Mistake {
  decreases (@room, 1, @scope.lineage.templates.size - level)

  template = @scope.lineage.templates.get(level) else return []
  layout = template.layout else return @inside(Scope { ..@scope, trail }).body(template.body)
  @template(level + 1, Origin { source: layout.source, trail }.follow(:extends(layout.name)))
}

spec fn Setting.body(self, nodes: [Node]) -> [Input] fails Mistake {
  decreases (@room, 0, nodes.size)

  last = nodes.last() else return []
  if @room == 0 { fail Mistake {} }
  @body(nodes[..nodes.size - 1]) + Setting { ..self, room: @room - 1 }.node(last)
}

spec fn Setting.node(self, node: Node) -> [Input] fails Mistake {
  decreases (@room, 4, 0)

  origin = Origin { source: node.source, trail: @scope.trail }
  match node.action {
    :text(text) => input(text.bytes, false, origin)
    :print(expression) => @value(expression, origin)
    :choose(branches, otherwise) => @choice(branches, otherwise)
    :repeat(repeated) => @repetition(repeated, origin)
    :block(name) => @version(name, 0, @scope.variables, origin.follow(:block(name)))
    :parent => @parent(origin)
    :component(call) => @component(call, origin)
    :slot(name, fallback) => @slot(name, fallback, origin)
    :page(_) => fail Mistake {}
  }
}

spec fn Setting.value(self, expression: Expression, origin: Origin) -> [Input] fails Mistake {
  if expression.print(@scope.variables) returns text { return input(text.bytes, true, origin) }
  fail Mistake {}
}

spec fn Setting.parent(self, origin: Origin) -> [Input] fails Mistake {
  decreases (@room, 3, 0)

  block = @scope.block else fail Mistake {}
  @version(block.name, block.level + 1, block.variables, origin.follow(:parent))
}

// The first version of a block, from `level` up.
spec fn Setting.version(self, name: Str, level: Int, variables: Variables, trail: Trail) -> [Input]
    fails Mistake {
  decreases (@room, 2, @scope.lineage.templates.size - level)

  template = @scope.lineage.templates.get(level) else fail Mistake {}
  body = template.blocks.get(name) else return @version(name, level + 1, variables, trail)
  @inside(Scope { ..@scope, variables, block: Version { name, level, variables }, trail })
    .body(body)
}

spec fn Setting.component(self, call: Call, origin: Origin) -> [Input] fails Mistake {
  decreases (@room, 2, 0)

  if @library.lineage(call.component.name) returns lineage
      and component_variables(call, @scope.variables, origin) returns variables {
    trail = origin.follow(:component(call.component.name))
    caller = Frozen.of(Caller { fragments: call.fragments, scope: @scope })
    return @inside(Scope { lineage, variables, caller, trail }).template(0, trail)
  }

  fail Mistake {}
}

spec fn Setting.slot(self, name: Str, fallback: [Node], origin: Origin) -> [Input] fails Mistake {
  decreases (@room, 2, 0)

  caller = @scope.caller else return @body(fallback)
  fragment = caller.fragments.value.get(name) else return @body(fallback)
  @inside(Scope { ..caller.scope, trail: origin.follow(:slot(name)) }).body(fragment.body)
}

spec fn Setting.choice(self, branches: [Branch], otherwise: [Node]) -> [Input] fails Mistake {
  decreases (@room, 2, branches.size)

  first = branches.first() else return @body(otherwise)
  if first.condition.evaluate(@scope.variables) returns value and value.is_true() returns is_true {
    return if is_true { @body(first.body) } else { @choice(branches[1..], otherwise) }
  }

  fail Mistake {}
}

spec fn Setting.repetition(self, repeated: Loop, origin: Origin) -> [Input] fails Mistake {
  decreases (@room, 2, 0)

  if repeated.items.evaluate(@scope.variables) returns :list(items) {
    if items.value.is_empty() { return @body(repeated.if_empty) }
    return @items(repeated, items, items.value.size, origin)
  }

  fail Mistake {}
}

// A loop's body, for each of the first `count` items.
spec fn Setting.items(
  self,
  repeated: Loop,
  items: Frozen<List<Value>>,
  count: Int,
  origin: Origin,
) -> [Input] fails Mistake {
  decreases (@room, 1, count)

  index = count - 1
  if not (0 <= index < items.value.size) { return [] }
  if item_variables(@scope.variables, repeated.name, items.value, index) returns variables {
    trail = origin.follow(:item(index, repeated.items.written))
    return @items(repeated, items, index, origin)
      + @inside(Scope { ..@scope, variables, trail }).body(repeated.body)
  }

  fail Mistake {}
}

// Nothing that a component has, whether a variable, a block or a layout, changes a fragment.
pub proof fn fragment_ignores_component(setting: Setting, other: Scope, name: Str, origin: Origin) {
  require setting.scope.caller is some(caller) and caller.fragments.value.has(name)
  require identical(other.caller, setting.scope.caller)
  claim if setting.slot(name, [], origin) returns shown {
    setting.inside(other).slot(name, [], origin) == shown
  }
}

// A block never shows a version that a more specific template has replaced, and `parent`, which
// starts one level up, never skips one.
pub proof fn nearest_version_is_shown(
  setting: Setting,
  name: Str,
  lowest: Size,
  level: Size,
  variables: Variables,
  trail: Trail,
) {
  require lowest <= level < setting.scope.lineage.templates.size
  require every i in lowest..=level {
    setting.scope.lineage.templates[i].blocks.has(name) == (i == level)
  }

  claim if setting.version(name, lowest, variables, trail) returns shown {
    scope = Scope { ..setting.scope, variables, block: Version { name, level, variables }, trail }
    shown == setting.inside(scope).body(scope.lineage.templates[level].blocks[name])
  }
}

spec fn Renderer.at(self, scope: Scope) -> Setting {
  Setting { library: @library, room: @room, scope }
}

// Whether these inputs have gone to the page since `before`, and nothing else has changed.
spec fn Renderer.added(self, before: Renderer, inputs: [Input]) -> Bool {
  @page.inputs == before.page.inputs + inputs
    and @page.is_html == before.page.is_html
    and @room == before.room
    and identical(@library, before.library)
    and (@page.is_tracked() or not before.page.is_tracked())
}
