import ./rendering { page_of }

const layout = "<h1>é</h1>\n\{% block main %}\{% endblock %}"
const link = "\{# A link. #}\n<a href=\"/\{\{ to }}\">\{% slot %}\{% endslot %}</a>\n"
const index = """
  \{% extends "layout" %}
  \{% block main %}
  \{% for name in names %}
  \{% component "link" to=name %}\{\{ name -}}
  \{% endcomponent %}
  \{% endfor %}
  \{% endblock %}
  """

// The page is `<h1>é</h1>`, `<a href="/%C3%A9%26">é&amp;</a>` and `<a href="/b">b</a>`.
fn explained(selection: Selection) -> Text {
  page = page_of([("index", index), ("layout", layout), ("link", link)], `{"names": ["é&", "b"]}`)
  explain(page, selection) catch e { e.message }
}

// Leaves out the trails.
fn summary(selection: Selection) -> List<Text> {
  explained(selection).lines().filter(line => not line.starts_with("  via")).map(line => copy line)
}

test "a character is traced to its line, by way of every tag that led there" {
  expect explained(:character(2, each(22, 23, 27))) == """
    2:22 "é&amp;"
      from index:4, a value escaped as text
      via slot default at link:2
      via component "link" at index:4
      via item 1 of names at index:3
      via block main at layout:2
      via extends "layout" at index:1

    """
  expect summary(:character(2, 21)) == [`2:20 "\">"`, "  from link:2"]
  expect summary(:character(2, 28)) == [`2:28 "</a>\n"`, "  from link:2"]
}

test "a fragment that is passed on is traced through both slots" {
  templates = [
    ("a.html", `{% component "outer.html" x="outer" %}{{ x }}{% endcomponent %}`),
    (
      "outer.html",
      `{% component "inner.html" x="inner" %}{% slot %}{% endslot %}{% fill note %}{{ x }}{% endfill %}{% endcomponent %}`,
    ),
    (
      "inner.html",
      `<a href="/find?q={% slot %}{% endslot %}">{% slot %}{% endslot %}</a> {{ x }} {% slot note %}none{% endslot %} {{ filled.note }} {{ y or "no y" }}`,
    ),
  ]
  page = page_of(templates, `{"x": "a & b", "y": "top"}`)
  expect page.bytes.utf8() == `<a href="/find?q=a%20%26%20b">a &amp; b</a> inner outer true no y`
  expect explain(page, :matches("%26")) == """
    1:18 "a%20%26%20b"
      from a.html:1, a value escaped as part of a link
      via slot default at outer.html:1
      via slot default at inner.html:1
      via component "inner.html" at outer.html:1
      via component "outer.html" at a.html:1

    """
}

test "a line, some text or the whole page can be explained" {
  expect summary(:line(1)) == [`1:1 "<h1>é</h1>\n"`, "  from layout:1"]
  expect summary(:matches("/b")) == [
    `3:1 "<a href=\"/"`,
    "  from link:2",
    `3:11 "b"`,
    "  from link:2, a value escaped as part of a link",
  ]
  expect summary(:matches("</a>")).size == 4
  expect explained(:everything) == explained(:line(1)) + explained(:line(2)) + explained(:line(3))
  expect explain(page_of([("empty", "")], `{}`), :everything) == ""
}

test "the line feed that is written before a value is traced to that value" {
  page = page_of([("page", "<pre>\n\{\{- p }}</pre>")], `{"p": "\nx"}`)
  expect explain(page, :character(1, 6))
    == "1:6 \"\\n\\nx\"\n  from page:2, a value escaped as text\n"
}

test explained {
  :line(0)          => "the page has no line 0"
  :line(4)          => "the page has no line 4"
  :character(1, 12) => "line 1 of the page has no column 12"
  :matches("c")     => `the page doesn't contain "c"`
  :matches("")      => "there is no text to find"
}
