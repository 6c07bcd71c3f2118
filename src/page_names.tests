// A page whose name says that it isn't HTML can't hold a value.
import server/scenarios { CommandResult, read_file, run_command, write_file }
import ./blog { build_blog }
import ./main { run_page, run_without_changes, with_blog, with_site }

fn not_html(source: Str) -> Text {
  "stencil: {source}: a value can't go in a .js, .mjs, .css or .json page, where HTML's escapes don't work"
}

test "a value can't run as code in a script that is rendered alone" with scenarios {
  with_site(() => {
    template = "// The page.\nvar page = \{\{ {each("'alert(1)'", "n")} }};\n"
    expect run_page(template, `{"n": 1}`, name: "app.js")
      == CommandResult { exit_code: 1, stderr: "{not_html("app.js:2")}\n" }
  })
}

test "a plan can't put a value in a JSON file" with scenarios {
  with_blog(() => {
    write_file(
      "t/site.plan",
      """
        \{% page "a.html" %}index.html\{% endpage %}
        \{% page "search.txt" %}search.JSON\{% endpage %}
        """,
    )
    write_file("t/a.html", "<h1>\{\{ title }}</h1>\n")
    write_file("t/search.txt", "[\n\"\{\{ title }}\"\n]\n")
    write_file("d.json", `{"title": "Ann's"}`)
    outcome = run_without_changes(build_blog)
    expect outcome.exit_code == 1 and outcome.stderr.starts_with(not_html("search.txt:2"))
  })
}

test "a stylesheet with no value is built, and so is a page with any other name" with scenarios {
  with_blog(() => {
    write_file(
      "t/site.plan",
      """
        \{% page "site.css" %}site.css\{% endpage %}
        \{% page "feed.xml" %}feed.xml\{% endpage %}
        \{% page "a.html" %}\{\{ slug }}/index.html\{% endpage %}
        """,
    )
    style = "@media print\{ #nav\{display:none}}\n"
    write_file(
      "t/site.css",
      "\{# for paper #}\n\{% if plain %}\n{style}\{% else %}\{\{ title }}\{% endif %}",
    )
    write_file("t/feed.xml", "<feed><title>\{\{ title }}</title></feed>\n")
    write_file("t/a.html", `{% component "b.js" x=title %}{% endcomponent %}`)
    write_file("t/b.js", `<p>{{ x }}</p>`)
    write_file("d.json", `{"title": "Ann's", "slug": "node.js", "plain": true}`)
    expect run_command(build_blog)
      == CommandResult { stdout: "wrote site.css\nwrote feed.xml\nwrote node.js/index.html\n" }
    expect read_file("www/site/site.css") == style
    expect read_file("www/site/feed.xml") == "<feed><title>Ann&#39;s</title></feed>\n"
    expect read_file("www/site/node.js/index.html") == "<p>Ann&#39;s</p>"
  })
}

// Each of these puts a value in the page, from the second line of the template `inner`.
const ways_in = [
  `{% extends "inner" %}`,
  `{% component "inner" %}{% endcomponent %}`,
  `{% for x in xs %}a < b{% component "inner" %}{% endcomponent %}{% endfor %}`,
]

test "every command refuses a value just when the page's name isn't HTML's" with scenarios {
  (name, is_html) = each(
    ("a.js", false),
    ("a.html.MJS", false),
    ("in/a.Css", false),
    (".json", false),
    ("a.js.html", true),
    ("a.css/json", true),
    ("a.jsonp", true),
    ("a.cjs", true),
  )
  value = each("1", "''")

  // A plan's page goes by its path, whatever its template is called.
  template = if is_html { "page.js" } else { "page.html" }
  with_site(() => {
    write_file("d.json", `{"xs": [1]}`)
    write_file("site/inner", "\n\{\{ {value} }}")
    write_file("site/plan", "\{% page '{template}' %}{name}\{% endpage %}")
    for way in ways_in {
      for file in [name, template] { write_file("site/{file}", way) }
      for command in [
        "render site {name}",
        "explain site {name}",
        "render site plan --page {name}",
        "explain site plan --page {name}",
        "build site plan -o www",
      ] {
        outcome = run_command("{command} -d d.json")
        expect (command, outcome.exit_code) == (command, if is_html { 0 } else { 1 })
        expect is_html or (outcome.stdout == "" and outcome.stderr.starts_with(not_html("inner:2")))
      }
    }
  })
}
