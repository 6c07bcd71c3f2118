// Follows a plan to the pages that it asks for.
import ./clash { covers, find_clash }
import ./origin { Origin, Problem, Trail }
import ./page_path { PagePath, PathDraft }
import ./render { item_variables, loop_items }
import ./template { Branch, Node, PageTag, Template }
import ./value { Value, Variables }

// A page that a plan asks for. `origin` is its tag, with the loop items that led there.
pub data Entry { path: PagePath, template: Text, variables: Variables, origin: Origin }

// The entries are in the plan's order.
pub type Plan { pub readonly entries: List<Entry> }
  // No page is on top of another, or where another needs a folder.
  claim every i, first in @entries {
    every j, second in @entries { i == j or not covers(first.path, second.path) }
  }

pub fn Plan.follow(parsed: Template, data: Variables) -> Plan fails Problem {
  var entries = List<Entry>()
  walk(parsed.body, data, none, (node, variables, origin) => {
    if node.action is :page(tag) {
      entries.push(Entry {
        path: path_of(tag, variables, origin),
        template: tag.template.name,
        variables: page_variables(tag, data, variables, origin),
        origin,
      })
    }
  })

  if find_clash(entries.map(entry => entry.path)) is some((earlier, later)) {
    fail entries[later].origin.source.problem(
      "two pages clash:{entries[earlier].story()}{entries[later].story()}"
    )
  }

  Plan { entries }
}

fn Entry.story(self) -> Text {
  var story = "\n  \"{@path.text}\" at {@origin.source.text()}"
  for step in @origin.steps() { story.add("\n    {step}") }
  story
}

// Carries out each `if` and `for`, and visits every other node that is reached.
fn walk(
  nodes: [Node],
  variables: Variables,
  trail: Trail,
  visit: fn(Node, Variables, Origin) fails Problem,
) fails Problem {
  for node in nodes {
    origin = Origin { source: node.source, trail }
    match node.action {
      :choose(branches, otherwise) => {
        taken = branches.first_where(branch => is_taken(branch, variables, trail))
        walk(if taken is some(branch) { branch.body } else { otherwise }, variables, trail, visit)
      }
      :repeat(repeated) => {
        items = loop_items(repeated, variables, origin)
        if items.value.is_empty() { walk(repeated.if_empty, variables, trail, visit) }
        for index in 0..items.value.size {
          inner = item_variables(variables, repeated.name, items.value, index)
          walk(repeated.body, inner, origin.follow(:item(index, repeated.items.written)), visit)
        }
      }
      else => visit(node, variables, origin)
    }
  }
}

fn is_taken(branch: Branch, variables: Variables, trail: Trail) -> Bool fails Problem {
  branch.condition.evaluate(variables).is_true() catch e {
    fail Origin { source: branch.source, trail }.problem(e.message)
  }
}

fn path_of(tag: PageTag, in_plan: Variables, tag_origin: Origin) -> PagePath fails Problem {
  var draft = PathDraft.new()
  walk(tag.path, in_plan, tag_origin.trail, (node, variables, origin) => {
    match node.action {
      :text(text) => draft.add_text(text)
      :print(expression) => {
        value = expression.print(variables) catch e { fail origin.problem(e.message) }
        draft.add_value(value) catch e { fail origin.problem(e.message) }
      }
      else => panic("the parser allows nothing else in a path")
    }
  })

  draft.finish() catch e { fail tag_origin.problem(e.message) }
}

fn page_variables(tag: PageTag, data: Variables, in_plan: Variables, origin: Origin) -> Variables
    fails Problem {
  // A page sees its arguments and then the data, and none of the plan's own variables.
  claim if succeeds {
    every name: Text {
      if tag.arguments.get(name) is some(argument) {
        identical(result.value_of(name), argument.evaluate(in_plan))
      } else {
        identical(result.value_of(name), data.value_of(name))
      }
    }
  }

  var names = Map<Text, Value>()
  for name, argument in tag.arguments {
    names[name] = argument.evaluate(in_plan) catch e { fail origin.problem(e.message) }
  }

  data.adding(names)
}
