import ./sites { outcome_of }

fn shown(template: Str) -> Text {
  outcome_of([("page", template)], `{"x": "a/b & <c>", "url": "/a b?c&d", "js": "javascript:f()"}`)
}

test "a value is escaped for where it lands" {
  expect shown(`<a href="{{ url }}" title='{{x}}'>{{ x }}</a><img src="/i/{{ x }}">`)
    == `<a href="/a%20b?c&amp;d" title='a/b &amp; &lt;c&gt;'>a/b &amp; &lt;c&gt;</a><img src="/i/a%2Fb%20%26%20%3Cc%3E">`
  expect shown(`{{ "<" ~ x }}`) == "&lt;a/b &amp; &lt;c&gt;"
  expect shown(`<a href="{{ js }}">`)
    == "page:1: a value can't make, or be part of, a link that begins with javascript:"
}

test "data is never read as a template" {
  expect outcome_of([("page", `{{ x }}`)], `{"x": "{{ y }}", "y": 1}`) == `{{ y }}`
}

test shown {
  ""                          => ""
  "\u{feff}é \{ }} \{"        => "é \{ }} \{"
  `a{# {{ x }} #}b{{ "}}" }}` => "ab}}"
  "a\n\{# open"               => "page:2: this comment has no closing #}"
  "a\n\n\{\{ x y }}"          => "page:3: expected `}}`"
  "a\n<script>\n"             => "page:2: the page ends inside <script>"
}
