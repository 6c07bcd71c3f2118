import ./rendering { outcome_of, shown }

test "a value is escaped for where it lands" {
  template = `<a href="{{ url }}" title='{{x}}'>{{ x }}</a><img src="/i/{{ x }}">`
  expect outcome_of([("page", template)], `{"x": "a/b & <c>", "url": "/a b?c&d"}`)
    == `<a href="/a%20b?c&amp;d" title='a/b &amp; &lt;c&gt;'>a/b &amp; &lt;c&gt;</a><img src="/i/a%2Fb%20%26%20%3Cc%3E">`
  expect shown(`{{ "<" ~ x }}`, "a/b & <c>") == "&lt;a/b &amp; &lt;c&gt;"
  expect shown(`<a href="$">`, "javascript:f()")
    == "page:1: a value can't make, or be part of, a link that begins with javascript:"
}

test "data is never read as a template" {
  expect outcome_of([("page", `{{ x }}`)], `{"x": "{{ y }}", "y": 1}`) == `{{ y }}`
}

test shown {
  ""                          => ""
  "\u{feff}é \{ }} \{"        => "é \{ }} \{"
  `a{# {{ x }} #}b{{ "}}" }}` => "ab}}"
  "a\n\{# open"               => "page:2: this comment has no closing #}; if it isn't a comment, put it in `verbatim`"
  "a\n\n\{\{ x y }}"          => "page:3: expected `}}`"
  "a\n<script>\n"             => "page:2: the page ends inside <script>"
}

fn listed(template: Str) -> Text {
  outcome_of([("page", template)], `{"xs": ["a", "b", "c"], "none": [], "x": "outer"}`)
}

test listed {
  `{% if none %}1{% elif xs %}2{% elif x %}3{% else %}4{% endif %}`                             => "2"
  `{% if gone %}1{% else %}2{% endif %}{% if gone %}3{% endif %}`                               => "2"
  `{% for x in xs %}{{ loop.index ~ x }}{% if not loop.last %},{% endif %}{% endfor %} {{ x }}` =>
    "1a,2b,3c outer"
  `{% for x in xs %}{% for y in xs %}{% if loop.first %}{{ x ~ y }}{% endif %}{% endfor %}{% endfor %}` =>
    "aabaca"
  `{% for y in none %}1{% else %}2{% endfor %}{% for y in xs %}{% else %}3{% endfor %}`         => "2"
  `<a {% if xs %}href{% else %}title{% endif %}="/{{ " " }}">`                                  => `<a href="/%20">`
  `{% verbatim %}{{ x }}{% if %}{#{% endverbatim %}{{ x }}`                                     => `{{ x }}{% if %}{#outer`
}

test "a tag that is alone on its line takes the line with it" {
  expect listed(
    "<ul>\n  \{% for x in xs %} \n  <li>\{\{ x }}\n  \{% endfor %}\r\n \{# note #}\n</ul>"
  ) == "<ul>\n  <li>a\n  <li>b\n  <li>c\n</ul>"
  expect listed("a\n \{\{ x }}\n \{% if x %}b\{% endif %}\nc") == "a\n outer\n b\nc"
}

test "a dash removes the whitespace on its side" {
  expect listed("é \n\{\{- x -}}\n b \{%- if x %} c \{#- -#} \{% endif -%} d \{\{-1}}")
    == "éouterb cd -1"
}

test "a mistake in a tag is reported with its line" {
  expect listed("\n\{% if x %}\n") == "page:2: this `if` has no `endif`"
  expect listed("\{% if x %}\n\{% endfor %}")
    == "page:2: expected `endif` for line 1, but found `endfor`"
  expect listed(`{% if x %}{% else %}{% elif x %}{% endif %}`)
    == "page:1: expected `endif` for line 1, but found `elif`"
  expect listed(`{% else %}`) == "page:1: unexpected `else`"
  expect listed(`{% endverbatim %}`) == "page:1: unexpected `endverbatim`"
  expect listed(`{% verbatim %}`) == "page:1: this `verbatim` has no `endverbatim`"
  expect listed(`{% while x %}`) == "page:1: there is no tag named `while`"
  expect listed(`{% for x xs %}`) == "page:1: expected `in`"
  expect listed(`{% for y in x %}{% endfor %}`) == "page:1: can't loop over `x`, which is text"
  expect listed(`{% if x %}`.repeat(1000)) == "page:1: the tags here are nested too deeply"
  expect listed("\{% for x in xs %}\n\{\{ x.name }}\{% endfor %}")
    == "page:2: can't print `x.name`, which is missing\n  via item 1 of xs at page:1"
}

// Renders a page that can use the components `outer` and `inner`.
fn composed(page: Str, outer: Str, inner: Str = "") -> Text {
  data = `{"x": "page", "xs": [1, 2], "tree": {"name": "a", "kids": [{"name": "b", "kids": []}]}}`
  outcome_of([("page", page), ("outer", outer), ("inner", inner)], data)
}

test "a slot shows its fragment, or else its own content" {
  card = `{% slot %}empty{% endslot %}{% if filled.foot %}|{% endif %}{% slot foot %}.{% endslot %}`
  expect composed(`{% component "outer" %} {% endcomponent %}`, card) == "empty."
  expect composed(`{% component "outer" %}a{% fill foot %}F{% endfill %}b{% endcomponent %}`, card)
    == "ab|F"
  expect composed(`{% component "outer" %}{% fill default %}{% endfill %}{% endcomponent %}`, card)
    == "."
  expect composed(card, "") == "empty."
}

test "a fragment sees its author's variables, and a component sees its arguments" {
  page = `{% for n in xs %}{% component "outer" x="arg" ys=xs %}({{ x ~ n ~ loop.index ~ (ys or "") }}){% endcomponent %}{% endfor %}`
  outer = `{{ x ~ (n or xs or "") }}{% for n in ys %}{% slot %}{% endslot %}{% endfor %}`
  expect composed(page, outer) == "arg(page11)(page11)arg(page22)(page22)"
}

test "a fragment that is passed on keeps its author" {
  page = `{% component "outer" x="outer" %}{{ x }}{% endcomponent %}`
  outer = `{% component "inner" x="inner" %}{{ x }} {% slot %}{% endslot %}{% endcomponent %}`
  expect composed(page, outer, `{{ x }} {% slot %}{% endslot %}`) == "inner outer page"
}

test "a fragment's values are escaped once, for each place where its slot is" {
  page = `{% component "outer" y="&" %}{{ "a&b" }}{% endcomponent %}`
  outer = `<a href="?q={% slot %}{% endslot %}">{% slot %}{% endslot %}{{ y }}</a>`
  expect composed(page, outer) == `<a href="?q=a%26b">a&amp;b&amp;</a>`
}

test "blocks and parent in a fragment are its author's, and a component has its own" {
  expect outcome_of([
    (
      "page",
      `{% extends "layout" %}{% block a %}{% component "fancy" %}{% parent %}{% endcomponent %}{% endblock %}`,
    ),
    ("layout", `{% block a %}layout{% endblock %}`),
    ("fancy", `{% extends "plain" %}{% block a %}*{% parent %}*{% endblock %}`),
    ("plain", `{% block a %}({% slot %}{% endslot %}){% endblock %}`),
  ]) == "*(layout)*"
}

test "a component can use itself, but not forever" {
  outer = `({{ node.name }}{% for kid in node.kids %}{% component "outer" node=kid %}{% endcomponent %}{% endfor %})`
  expect composed(`{% component "outer" node=tree %}{% endcomponent %}`, outer) == "(a(b))"

  endless = `{% component "outer" %}{% endcomponent %}`
  lines = composed(endless, endless).lines().map(line => copy line)
  expect lines[0] == "outer:1: this is nested too deeply, and may lead back to itself"
  expect lines[1] == `  via component "outer" at outer:1` and lines.last() == "  and 2990 more"
}

test "mistakes in using a component are reported, even if it isn't shown" {
  hidden = `{% if false %}{% component "outer" %}text{% endcomponent %}{% endif %}`
  expect composed(hidden, "") == "page:1: \"outer\" has no `default` slot"
  expect composed(hidden.replace("outer", "gone"), "")
    == `page:1: can't read the template "gone": missing`
  expect composed(`{% component "outer" %}a{% fill default %}{% endfill %}{% endcomponent %}`, "")
    == "page:1: the `default` slot is filled twice"
  expect composed(`{% component "outer" a=1 a=2 %}`, "") == "page:1: `a` is given twice"
  expect composed(`{% fill a %}{% endfill %}`, "") == "page:1: unexpected `fill`"
}

test "true and false in the data choose a branch, and can be printed" {
  template = `{% for x in xs %}{% if x %}+{% else %}-{% endif %}{{ x }}{% endfor %}`
  expect outcome_of([("page", template)], `{"xs": [true, false]}`) == "+true-false"
}

test "a mistake in a condition, a list or an argument is blamed on its own line" {
  missing = "page:2: can't print `gone`, which is missing"
  expect listed("\{% if none %}\n\{% elif gone ~ 1 %}\{% endif %}") == missing
  expect listed("\n\{% for y in gone ~ 1 %}\{% endfor %}") == missing
  expect composed("\n\{% component 'outer' a=gone ~ 1 %}\{% endcomponent %}", "") == missing
}

test "a template can't take the names that the renderer gives" {
  expect listed(`{% for loop in xs %}`)
    == "page:1: `loop` is taken: it holds the position in the list"
  expect listed(`{% component "a" filled=1 %}`)
    == "page:1: `filled` is taken: it says which slots are filled"
}

test "a page can't end inside anything but text" {
  expect shown(each("<!-- a", "<!doctype", "<svg><![CDATA["))
    == "page:1: the page ends inside an HTML comment or declaration"
  expect shown(each("<", "<p ", "<p id=a")) == "page:1: the page ends inside a tag"
  expect shown("<title>") == "page:1: the page ends inside <title>"
}
