import ./sites { outcome_of }

fn shown(template: Str) -> Text {
  outcome_of([("page", template)], `{"x": "a/b & <c>", "url": "/a b?c&d", "js": "javascript:f()"}`)
}

test "a value is escaped for where it lands" {
  expect shown(`<a href="{{ url }}" title='{{x}}'>{{ x }}</a><img src="/i/{{ x }}">`)
    == `<a href="/a%20b?c&amp;d" title='a/b &amp; &lt;c&gt;'>a/b &amp; &lt;c&gt;</a><img src="/i/a%2Fb%20%26%20%3Cc%3E">`
  expect shown(`{{ "<" ~ x }}`) == "&lt;a/b &amp; &lt;c&gt;"
  expect shown(`<a href="{{ js }}">`)
    == "page:1: a value can't make, or be part of, a link that begins with javascript:"
}

test "data is never read as a template" {
  expect outcome_of([("page", `{{ x }}`)], `{"x": "{{ y }}", "y": 1}`) == `{{ y }}`
}

test shown {
  ""                          => ""
  "\u{feff}é \{ }} \{"        => "é \{ }} \{"
  `a{# {{ x }} #}b{{ "}}" }}` => "ab}}"
  "a\n\{# open"               => "page:2: this comment has no closing #}"
  "a\n\n\{\{ x y }}"          => "page:3: expected `}}`"
  "a\n<script>\n"             => "page:2: the page ends inside <script>"
}

fn listed(template: Str) -> Text {
  outcome_of([("page", template)], `{"xs": ["a", "b", "c"], "none": [], "x": "outer"}`)
}

test listed {
  `{% if none %}1{% elif xs %}2{% elif x %}3{% else %}4{% endif %}`                             => "2"
  `{% if gone %}1{% else %}2{% endif %}{% if gone %}3{% endif %}`                               => "2"
  `{% for x in xs %}{{ loop.index ~ x }}{% if not loop.last %},{% endif %}{% endfor %} {{ x }}` =>
    "1a,2b,3c outer"
  `{% for x in xs %}{% for y in xs %}{% if loop.first %}{{ x ~ y }}{% endif %}{% endfor %}{% endfor %}` =>
    "aabaca"
  `{% for y in none %}1{% else %}2{% endfor %}{% for y in xs %}{% else %}3{% endfor %}`         => "2"
  `<a {% if xs %}href{% else %}title{% endif %}="/{{ " " }}">`                                  => `<a href="/%20">`
  `{% verbatim %}{{ x }}{% if %}{#{% endverbatim %}{{ x }}`                                     => `{{ x }}{% if %}{#outer`
}

test "a tag that is alone on its line takes the line with it" {
  expect listed(
    "<ul>\n  \{% for x in xs %} \n  <li>\{\{ x }}\n  \{% endfor %}\r\n \{# note #}\n</ul>"
  ) == "<ul>\n  <li>a\n  <li>b\n  <li>c\n</ul>"
  expect listed("a\n \{\{ x }}\n \{% if x %}b\{% endif %}\nc") == "a\n outer\n b\nc"
}

test "a dash removes the whitespace on its side" {
  expect listed("é \n\{\{- x -}}\n b \{%- if x %} c \{#- -#} \{% endif -%} d \{\{-1}}")
    == "éouterb cd -1"
}

test "a mistake in a tag is reported with its line" {
  expect listed("\n\{% if x %}\n") == "page:2: this `if` has no `endif`"
  expect listed("\{% if x %}\n\{% endfor %}")
    == "page:2: expected `endif` for line 1, but found `endfor`"
  expect listed(`{% if x %}{% else %}{% elif x %}{% endif %}`)
    == "page:1: expected `endif` for line 1, but found `elif`"
  expect listed(`{% else %}`) == "page:1: unexpected `else`"
  expect listed(`{% endverbatim %}`) == "page:1: unexpected `endverbatim`"
  expect listed(`{% verbatim %}`) == "page:1: this `verbatim` has no `endverbatim`"
  expect listed(`{% while x %}`) == "page:1: there is no tag named `while`"
  expect listed(`{% for x xs %}`) == "page:1: expected `in`"
  expect listed(`{% for y in x %}{% endfor %}`) == "page:1: can't loop over `x`, which is text"
  expect listed(`{% if x %}`.repeat(1000)) == "page:1: the tags here are nested too deeply"
  expect listed("\{% for x in xs %}\n\{\{ x.name }}\{% endfor %}")
    == "page:2: can't print `x.name`, which is missing\n  via item 1 of xs at page:1"
}
