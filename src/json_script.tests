import server/scenarios { CommandResult }
import ./explain { explain }
import ./main { run_page, with_site }
import ./rendering { outcome_of, page_of, shown }

const base = """
  <title>\{\{ post.title }}</title>
  <script type="application/ld+json">
  \{% block facts %}
  \{% endblock %}
  </script>
  <h1>\{\{ post.title }}</h1>

  """
const post = """
  \{% extends "base.html" %}
  \{% block facts %}
  \{"headline": "\{\{ post.title }}", "url": "\{\{ site }}/?a=1&\{\{ post.query }}"}
  \{% endblock %}

  """

const post_data =
  `{"site": "https://a.test", "post": {"title": "Ann's \"Fish & Chips\"", "query": "q=Café menu"}}`

test "a value in a JSON string gets JSON's escapes, and none of HTML's or a link's" {
  expect outcome_of([("a.html", post), ("base.html", base)], post_data) == """
    <title>Ann&#39;s &quot;Fish &amp; Chips&quot;</title>
    <script type="application/ld+json">
    \{"headline": "Ann's \\"Fish & Chips\\"", "url": "https://a.test/?a=1&q=Café menu"}
    </script>
    <h1>Ann&#39;s &quot;Fish &amp; Chips&quot;</h1>

    """
}

test "a value is explained as part of a JSON string" {
  page = page_of([("a.html", post), ("base.html", base)], post_data)
  expect explain(page, :character(3, 16)).lines() == [
    `3:15 "Ann's \\\"Fish & Chips\\\""`,
    "  from a.html:3, a value escaped as part of a JSON string",
    "  via block facts at base.html:3",
    `  via extends "base.html" at a.html:1`,
  ]
}

test "the template's own escapes don't end a string" {
  template = `<SCRIPT id=d TYPE='Application/JSON'>["{{ a }}", "say \"{{ b }}\"", "C:\\", "\\{{ 1.50 }}\u00e9{{ true }}{{ "" }}"]</SCRIPT>`
  expect outcome_of([("a.html", template)], `{"a": "one\r\n\ttwo\u0000\b\u001f", "b": "a\\n\\"}`)
    == `<SCRIPT id=d TYPE='Application/JSON'>["one\r\n\ttwo\u0000\u0008\u001f", "say \"a\\n\\\"", "C:\\", "\\1.50\u00e9true"]</SCRIPT>`
}

test "a string can come from a component, and its value from a fragment" {
  template = """
    <script type="application/ld+json">
    [
    \{% for c in crumbs %}
    \{% component "crumb.html" n=loop.index %}\{\{ c }}\{% endcomponent %}\{% if not loop.last %},\{% endif %}
    \{% endfor %}
    ]
    </script>
    """
  crumb = `{"item {{ n }}": "{% slot %}{% endslot %}"}`
  data = `{"crumbs": ["Home", "12\" records"]}`
  expect outcome_of([("a.html", template), ("crumb.html", crumb)], data) == """
    <script type="application/ld+json">
    [
    \{"item 1": "Home"},
    \{"item 2": "12\\" records"}
    ]
    </script>
    """
}

const opening = `<script type="application/json">`

test "a value is printed in a JSON string, and refused elsewhere in a script" with scenarios {
  with_site(() => {
    start = `<script type="application/json">["{{ name }}"`
    data = `{"name": "Ann & Co"}`
    expect run_page("{start}]</script>\n", data)
      == CommandResult { stdout: `<script type="application/json">["Ann & Co"]</script>` + "\n" }

    for rest in [`, {{ 4 }}]`, `, "\u00{{ 41 }}"]`, `]</script><script>let x = "{{ name }}"`] {
      outcome = run_page("{start}\n{rest}</script>\n", data)
      expect outcome.exit_code == 1 and outcome.stdout == ""
      expect outcome.stderr.starts_with("stencil: a.html:2: a value ")
    }
  })
}

test "a value outside a string is refused, even a number" {
  before = each("", `{"a": "$", "b": "C:\\", "c": `, `"\u0"`, "'", `"a</script>` + opening)
  expect shown("{opening}\n{before}{each("$", `{{ 4 }}`, `{{ "" }}`)}</script>")
    == "page:2: a value in JSON has to be in a string, so put it between double quotes"
}

test "a value in one of the template's escapes is refused" {
  escape = each(`\`, `\\\`, `\u`, `\u0`, `\u00`, `\u00E`)
  expect shown("{opening}[\"$\",\n\"{escape}$\"]</script>", each("41", ""))
    == `page:2: a value can't go in the middle of a JSON escape, such as \" or \u00e9`
}

test "only what can be printed elsewhere can be printed in JSON" {
  expect shown(opening + `"{{ null }}"</script>`) == "page:1: can't print `null`, which is null"
}

test "a script holds JSON if its first type says so" {
  attributes = each(
    "type=application/ld+json",
    `async id="type" Type = "APPLICATION/LD&plus;JSON"/`,
    `type="application/json"type="module"`,
  )
  template = "<script {attributes}>\"$\"</script>"
  expect shown(template) == template.replace("$", "a")
}

test "a value is refused in any other script" {
  tag = each(
    "<script>",
    `<script type="importmap">`,
    `<script type="application/jsonp">`,
    `<script type="application/json; a=b">`,
    `<script data-type="application/json">`,
    `<script type="module" type="application/json">`,
    `<script type="" type="application/json">`,
    `<script type type="application/json">`,
    `<script type id="application/json">`,
    `<p type="application/json"><script>`,
    `<script></script type="application/json"><script>`,
    `<svg><script type="application/json">`,
  )
  expect shown("{opening}[\"$\"]</script>\n{tag}\"$\"</script>")
    == "page:2: a value can't go inside <script>, where HTML's escapes don't work"
  expect shown(`<style type="application/json">"$"</style>`)
    == "page:1: a value can't go inside <style>, where HTML's escapes don't work"
}

test "a value can't end the script, or change where it ends" {
  (source, value, expected) = each(
    ("$", "</script><img src=x>", `\u003c/script><img src=x>`),
    ("$", "<!--<script>", `\u003c!--<script>`),
    ("$ | Site", "</script", `\u003c/script | Site`),
    ("$$", "/script><", `/script>\u003c/script>\u003c`),
    ("<$", "/script>", `<\u002fscript>`),
    ("Ann <$>", "sam@a.test", "Ann <sam@a.test>"),
    ("<!-- $ -->", "<script>", `<!-- \u003cscript> -->`),
    ("<!--<script>$</script>", "-->", `<!--<script>\u002d-></script>`),
  )
  expect shown("{opening}\"{source}\"</script>", value) == "{opening}\"{expected}\"</script>"
}

test "an empty value can't let the template end the script, or change where it ends" {
  (before, marker) = each(("", "</script>"), ("", "<!--"), ("<!-- ", "<script "), ("<!-- ", "-->"))
  for size in 0..=marker.size {
    template = "{opening}\n\"{before}{marker[..size]}${marker[size..]}--></script>"
    expect shown(template, "")
      == if 0 < size < marker.size {
        "page:2: an empty value can't be in the middle of a `</script>`, `<!--`, `<script>` or `-->`"
      } else {
        template.replace("$", "")
      }
  }

  expect shown("{opening}\"Ann <$>\"</script>", "") == "{opening}\"Ann <>\"</script>"
}

test "a value can't end the <noscript> that its script is in" {
  template = "<noscript>{opening}\"$\"</script></noscript>{opening}\"$\"</script>"
  expect shown(template, "</NoScript><img>")
    == `<noscript>`
      + opening
      + `"\u003c/NoScript><img>"</script></noscript>`
      + opening
      + `"</NoScript><img>"</script>`
  expect shown("<noscript>{opening}\"</no$\"</script>", "script>")
    .starts_with("page:1: a value can't follow the markup in <noscript>")
}

test "in a script that may be SVG's, a value makes no tag and no character reference" {
  start = "<svg><font>{opening}\""
  expect shown("{start}$\"</script>", "Ann's <img> &quot;")
    == start + `Ann's \u003cimg> \u0026quot;"</script>`
  expect shown("{start}<$\"</script>").starts_with("page:1: a value can't follow `<`")
  expect shown("{start}&qu$\"</script>").starts_with("page:1: this value would continue the `&`")
  expect shown("{start}<a b=$\"</script>")
    .starts_with("page:1: a value can't follow the markup in <script>")
}
