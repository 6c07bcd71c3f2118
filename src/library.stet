// The templates that a page needs, read and checked against each other before any is rendered.
import ./lineage { Lineage }
import ./origin { Problem }
import ./template { Call, Reference, Template }

pub data Unreadable { name: Text, reason: Text }

pub fn Unreadable.text(self) -> Text { "can't read the template \"{@name}\": {@reason}" }

type Templates = Map<Text, Frozen<Template>>

pub type Library { lineages: Map<Text, Frozen<Lineage>> }

// `read` returns the text of the template with a given name. This only fails with Unreadable for
// `template` itself, since any other name is a mistake in the template that has it.
pub fn Library.load(template: Str, read: fn(Str) -> Text fails Unreadable) -> Library
    fails Problem | Unreadable {
  claim if succeeds {
    any read_all(_, _, _) returned templates { result.is_made_of(templates) }
  }

  first = Frozen.of(Template.parse(template, read(template)))
  var known = Templates()
  known[template] = first
  Library.link(read_all(known, first.references(), read))
}

// Like `load`, for all the templates that a plan names.
pub fn Library.load_all(named: [Reference], read: fn(Str) -> Text fails Unreadable) -> Library
    fails Problem {
  claim if succeeds {
    any read_all(_, _, _) returned templates { result.is_made_of(templates) }
  }

  Library.link(read_all(Templates(), named.reversed(), read))
}

// Whether each name leads to the template that was read for it, and then to its layouts in order.
spec fn Library.is_made_of(self, templates: Templates) -> Bool {
  every name, lineage in @lineages {
    templates.has(name) and is_lineage_of(lineage.value, templates[name], templates)
  }
}

fn Library.link(templates: Templates) -> Library fails Problem {
  claim if succeeds { result.is_made_of(templates) }

  var library = Library { lineages: Map() }
  for name, template in templates {
    lineage = lineage_of(template, templates)
    check_overrides(lineage)
    library.lineages[name] = Frozen.of(lineage)
  }

  for _, template in templates {
    for call in template.calls {
      check_fragments(call, library.lineage(call.component.name).value)
    }
  }

  library
}

pub fn Library.names(self) -> List<Text> { @lineages.keys() }

pub fn Library.lineage(self, name: Str) -> Frozen<Lineage> {
  claim identical(@lineages.get(name), result)

  @lineages.get(name) else panic("`load` reads every template that is named")
}

// Adds the wanted templates, from the last, and all that they lead to.
fn read_all(
  take templates: Templates,
  take wanted: List<Reference>,
  read: fn(Str) -> Text fails Unreadable,
) -> Templates fails Problem {
  while wanted.pop() is some(reference) {
    if templates.has(reference.name) { continue }
    text = read(reference.name) catch e { fail reference.source.problem(e.text()) }
    template = Template.parse(reference.name, text)
    wanted.append(template.references())
    templates[reference.name] = Frozen.of(template)
  }

  templates
}

// Whether it starts with the template, has each one's layout next, and goes all the way up.
spec fn is_lineage_of(lineage: Lineage, template: Frozen<Template>, templates: Templates) -> Bool {
  is_chain(lineage.templates, template, templates) and lineage.templates.last()?.layout is none
}

spec fn is_chain(chain: [Frozen<Template>], first: Frozen<Template>, templates: Templates) -> Bool {
  chain.size > 0 and identical(chain[0], first) and every i in 1..chain.size {
    chain[i - 1].layout is some(layout) and identical(templates.get(layout.name), chain[i])
  }
}

fn lineage_of(template: Frozen<Template>, templates: Templates) -> Lineage fails Problem {
  claim if succeeds { is_lineage_of(result, template, templates) }

  var lineage = Lineage { templates: [template] }, seen = Set<Text>(), next = template.layout
  while next is some(layout) {
    invariant next == lineage.templates.last()?.layout

    if seen.has(layout.name) {
      fail layout.source.problem("\"{layout.name}\" extends itself, by way of this line")
    }

    seen.add(layout.name)
    found = templates.get(layout.name) else panic("`read_all` reads every layout")
    lineage.templates.push(found)
    next = found.layout
  }

  lineage
}

// A block that replaces nothing would never be shown, so its name is probably misspelled.
fn check_overrides(lineage: Lineage) fails Problem {
  template = lineage.templates[0]
  if template.layout is none { return }
  for node in template.body {
    if node.action is :block(name) and lineage.parent_level(name, 0) is none {
      fail node.source.problem("no layout above this template has a block named `{name}`")
    }
  }
}

// The same goes for a fragment that has no slot.
fn check_fragments(call: Call, component: Lineage) fails Problem {
  for slot, fragment in call.fragments.value {
    if not component.templates.any(template => template.slots.has(slot)) {
      fail fragment.source.problem("\"{call.component.name}\" has no `{slot}` slot")
    }
  }
}
