import ./rendering { outcome_of }

const base =
  `[{% block a %}base{% endblock %}|{% block b %}B{% block inner %}i{% endblock %}{% endblock %}]`

// Renders a page that extends a section, which extends `base`.
fn inherited(page: Str, section: Str) -> Text {
  outcome_of([
    ("page", `{% extends "section" %}` + page),
    ("section", `{% extends "base" %}` + section),
    ("base", base),
  ])
}

test "the most specific version of a block wins" {
  from_section = `{% block a %}section{% endblock %}`
  expect inherited("", "") == "[base|Bi]"
  expect inherited("", from_section) == "[section|Bi]"
  expect inherited(`{% block a %}page{% endblock %}`, each("", from_section)) == "[page|Bi]"
  expect inherited(`{% block inner %}!{% endblock %}`, `{% block b %}({% parent %}){% endblock %}`)
    == "[base|(B!)]"
  expect inherited(
    `{% block new %}!{% endblock %}`,
    `{% block a %}{% block new %}{% endblock %}{% endblock %}`,
  ) == "[!|Bi]"
}

test "parent goes up exactly one level" {
  page = `{% block a %}page({% parent %}){% endblock %}`
  expect inherited(page, `{% block a %}section{% endblock %}`) == "[page(section)|Bi]"
  expect inherited(page, `{% block a %}section({% parent %}){% endblock %}`)
    == "[page(section(base))|Bi]"
  expect inherited(page, `{% block a %}{% endblock %}`) == "[page()|Bi]"
  expect inherited(page, "") == "[page(base)|Bi]"
}

test "every version of a block sees the variables of the place where it's shown" {
  layout = `{% for x in xs %}{% block row %}{{ x }}{% endblock %};{% endfor %}`
  page = `{% extends "layout" %}{% block row %}{{ x }}{% for x in ys %}{{ x }}{% parent %}{% endfor %}{% endblock %}`
  expect outcome_of([("page", page), ("layout", layout)], `{"xs": [1, 2], "ys": ["y"]}`)
    == "1y1;2y2;"
}

test "a page adds to a title by way of its section, and to a row in the layout's loop" {
  layout = """
    <title>\{% block title %}Site\{% endblock %}</title>
    \{% for x in xs %}
    <li>\{% block row %}\{\{ x }}\{% endblock %}</li>
    \{% endfor %}

    """
  section = `{% extends "layout" %}{% block title %}Menu | {% parent %}{% endblock %}`
  page = """
    \{% extends "section" %}
    \{% block title %}\{\{ name }} | \{% parent %}\{% endblock %}
    \{% block row %}\{% for x in ys %}\{\{ x }}:\{% parent %}\{% endfor %}\{% endblock %}
    """
  data = `{"name": "Fish & Chips", "xs": [1, 2.50], "ys": ["y"]}`
  expect outcome_of([("page", page), ("section", section), ("layout", layout)], data)
    == "<title>Fish &amp; Chips | Menu | Site</title>\n<li>y:1</li>\n<li>y:2.50</li>\n"
}

test "a block's values are escaped for where the layout puts it" {
  layout = `<a href="/{% block to %}{% endblock %}">`
  page = "\n\{# note #}\n\{% extends 'layout' %}\n\n\{% block to %}\{\{ 'a b' }}\{% endblock %}\n"
  expect outcome_of([("page", page), ("layout", layout)]) == `<a href="/a%20b">`
}

test "mistakes in inheritance are reported" {
  expect inherited("\n\{% block typo %}\{% endblock %}", "")
    == "page:2: no layout above this template has a block named `typo`"
  expect inherited("", "\n\nstray")
    == "section:3: this is outside every block, so the layout has no place for it"
  expect inherited(`{% block a %}{% block a %}{% endblock %}{% endblock %}`, "")
    == "page:1: there is already a block named `a`"
  expect inherited(`{% extends "base" %}`, "")
    == "page:1: `extends` has to come first in a template"
  expect inherited(`{% parent %}`, "") == "page:1: `parent` has to be inside a block"
  expect outcome_of([("page", `{% block a %}{% parent %}{% endblock %}`)])
    == "page:1: no layout above this template has a block named `a`\n  via block a at page:1"
  expect outcome_of([("page", `{% extends "gone" %}`)])
    == `page:1: can't read the template "gone": missing`
}

test "a cycle is reported" {
  expect outcome_of([("a", `{% extends "b" %}`), ("b", `{% extends "a" %}`)])
    == `a:1: "b" extends itself, by way of this line`
  expect inherited(`{% block inner %}{% block b %}{% parent %}{% endblock %}{% endblock %}`, "")
    .contains("this is nested too deeply, and may lead back to itself")
}
