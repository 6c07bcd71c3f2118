// Returns the names of the templates that the text mentions, or the message if it has a mistake.
fn named_by(text: Str, dialect: Dialect = :plan) -> Text {
  parsed = Template.parse("file", text, dialect) catch e { return e.text() }
  parsed.references().map(reference => reference.name).join(" ")
}

test "a plan has pages, loops, choices, comments and whitespace" {
  expect named_by(" \t\r\n\{# nothing #}") == ""
  expect named_by(`{% page "a" x=1 filled=2 %}a/{{ x }}{# note #}{% endpage %}`) == "a"
  expect named_by(`{% for x in xs %} {% page "a" %}{% if x %}a{% endif %}{% endpage %}{% endfor %}`)
    == "a"
  expect named_by(
    `{% if x %}{% page "a" %}{% endpage %}{% else %}{% page "b" %}{% endpage %}{% endif %}`
  ) == "a b"
}

test "a plan has no text or value outside a path, even in a branch that isn't taken" {
  stray = each("a", "\u{a0}", `{{ " " }}`)
  expect named_by("\{% if false %}\n{stray}\{% endif %}")
    == "file:2: a plan can only have text or a value inside a `page`"
  expect named_by("\{% page 'a' %}a\{% endpage %}{stray}")
    == "file:1: a plan can only have text or a value inside a `page`"
}

test "a plan has none of a template's other tags, even in a path" {
  tag = each("extends 'a'", "block a", "parent", "component 'a'", "slot", "verbatim")
  before = each("", `{% page "a" %}`)
  expect named_by("{before}\n\{% {tag} %}")
    == "file:2: a plan can't have the tag `{tag.cut(' ').0}`"
}

test "a page is closed, and is a mistake in a path or a template" {
  expect named_by(`{% page "a" %}a`) == "file:1: this `page` has no `endpage`"
  expect named_by(`{% page "a" x=1 x=2 %}`) == "file:1: `x` is given twice"
  expect named_by(`{% page "a" %}{% if x %}{% page "b" %}`)
    == "file:1: a `page` can't be inside another"
  expect named_by(`{% page "a" %}{% fill b %}`)
    == "file:1: expected `endpage` for line 1, but found `fill`"
  expect named_by(`{% if false %}{% page "a" %}a{% endpage %}{% endif %}`, :template)
    == "file:1: a template can't have the tag `page`"
  expect named_by(`{% endpage %}`, each(Dialect.all)) == "file:1: unexpected `endpage`"
}
