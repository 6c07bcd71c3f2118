// Where something came from, both for explaining a page and for error messages.

// A line of a template, counted from 1.
pub data Source { template: Frozen<Text>, line: Int }

pub fn Source.text(self) -> Text { "{@template.value}:{@line}" }

// The tags that were followed to reach a line, innermost first. The pieces of a page share these.
pub type Trail = Frozen<Step>?
pub data Step { tag: Via, source: Source, outer: Trail }

pub type Via =
  | extends(layout: Text)
  | block(name: Text)
  | parent
  | component(name: Text)
  | slot(name: Text)
  | item(index: Size, list: Text)
  | page(template: Text)

fn Via.text(self) -> Text {
  match self {
    :extends(layout) => "extends \"{layout}\""
    :block(name) => "block {name}"
    :parent => "parent"
    :component(name) => "component \"{name}\""
    :slot(name) => "slot {name}"
    :item(index, list) => "item {index + 1} of {list}"
    :page(template) => "page \"{template}\""
  }
}

pub data Origin { source: Source, trail: Trail = none }

// Returns the trail for whatever the tag at this origin leads to.
pub fn Origin.follow(self, take tag: Via) -> Trail {
  claim result is some(step)
    and step.tag == tag
    and step.source == @source
    and identical(step.outer, @trail)

  Frozen.of(Step { tag, source: @source, outer: @trail })
}

pub fn Origin.steps(self) -> List<Text> {
  var lines = List<Text>(), rest = @trail
  while rest is some(step) {
    lines.push("via {step.tag.text()} at {step.source.text()}")
    rest = step.outer
  }

  lines
}

// A mistake in a template, or in how it uses the data.
pub data Problem { origin: Origin, message: Text }

pub fn Origin.problem(self, take message: Text) -> Problem { Problem { origin: self, message } }

pub fn Source.problem(self, take message: Text) -> Problem {
  Origin { source: self }.problem(message)
}

// An endless recursion has a very long trail, whose first few steps show the cycle.
const steps_shown = 10

pub fn Problem.text(self) -> Text {
  var text = "{@origin.source.text()}: {@message}"
  steps = @origin.steps()
  in_page = @origin.steps_in_page()
  for step in steps[..in_page].first_items(steps_shown) { text.add("\n  {step}") }
  if in_page > steps_shown { text.add("\n  and {in_page - steps_shown} more") }
  for step in steps[in_page..] { text.add("\n  {step}") }
  text
}

// How many steps come before the trail goes on into a plan, or ends.
fn Origin.steps_in_page(self) -> Int {
  var count = 0, rest = @trail
  while rest is some(step) and step.tag is not :page(_) {
    count += 1
    rest = step.outer
  }

  count
}
