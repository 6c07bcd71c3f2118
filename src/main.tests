// These tests run the real main on a simulated machine.
import server/scenarios {
  CommandResult, check_all_or_nothing, check_concurrent, read_file, run_command, write_file,
}
import ./blog { blog_data, blog_files }

fn with_site(scene: fn()) {
  files = [
    ("site/hello.html", "<h1>Hello, \{\{ name }}</h1>\n"),
    ("site/broken.html", "<h1>Hello</h1>\n<p id=\{\{ name }}>\n"),
    ("ann.json", `{"name": "Ann & Co"}`),
    ("bo.json", `{"name": "Bo"}`),
    ("list.json", "[]"),
    ("old.html", "the old page"),
  ]

  scenarios.run(main, autostart: false, files: files.map(x => (x.0, x.1.bytes)), scene)
}

fn failure(exit_code: Int, message: Str) -> CommandResult {
  CommandResult { exit_code, stderr: "stencil: {message}\n" }
}

test "a page is printed or saved" with scenarios {
  with_site(() => {
    expect run_command("render site hello.html --data ann.json")
      == CommandResult { stdout: "<h1>Hello, Ann &amp; Co</h1>\n" }
    expect run_command("render site hello.html -d bo.json -o old.html") == CommandResult {}
    expect read_file("old.html") == "<h1>Hello, Bo</h1>\n"
  })
}

test "a page is explained" with scenarios {
  with_site(() => {
    command = "explain site hello.html -d bo.json"
    name = "1:12 \"Bo\"\n  from hello.html:1, a value escaped as text\n"
    expect run_command("{command} --at 1:13") == CommandResult { stdout: name }
    expect run_command("{command} --find Bo") == CommandResult { stdout: name }
    expect run_command("{command} --at 1") == run_command(command)
    expect run_command("{command} --at 2") == failure(2, "the page has no line 2")
    expect run_command("{command} --at 1:x").stderr.contains("must be LINE or LINE:COLUMN")
    expect run_command("{command} --at 1 --find Bo").stderr.contains("but not both")
  })
}

test "a mistake in a template writes nothing" with scenarios {
  with_site(() => {
    refused =
      failure(1, "broken.html:2: put quotes around the id attribute, since it holds a value")
    expect run_command("render site broken.html -d ann.json") == refused
    expect run_command("render site broken.html -d ann.json -o old.html") == refused
    expect read_file("old.html") == "the old page"
    expect run_command("render site hello.html")
      == failure(1, "hello.html:1: can't print `name`, which is missing")
  })
}

test "a value that would steer a link or run as code is refused, with its line" with scenarios {
  (tag, value) = each(
    (`<img srcset="{{ p }}">`, "a.png 1x, b.png 2x"),
    (`<meta http-equiv="refresh" content="0;url={{ p }}">`, "javascript:alert(1)"),
    (`<a href="https://a.test{{ p }}">x</a>`, ".b.test"),
    (`<div x-data="{n: '{{ p }}'}"></div>`, "'+alert(1)+'"),
  )
  with_site(() => {
    scenarios.write_file("site/a.html", "<p>Cats</p>\n{tag}\n")
    scenarios.write_file("d.json", "\{\"p\": \"{value}\"}")
    outcome = run_command("render site a.html --data d.json")
    expect outcome.exit_code == 1 and outcome.stdout == ""
    expect outcome.stderr.starts_with("stencil: a.html:2: a value can't")
  })
}

// Renders the template as a.html.
fn run_page(template: Str, data: Str = `{}`) -> CommandResult {
  write_file("site/a.html", template)
  write_file("d.json", data)
  run_command("render site a.html --data d.json")
}

const another_site = "a value that is empty or ends in / makes this link lead to another site"

test "an empty value can't make a path into a host, whatever the scheme" with scenarios {
  (start, link) =
    each(("ftp://", "ftp:///evil.test"), ("file:/", "file://evil.test"), ("ftp:", "ftp:/evil.test"))
  template = "<h1>Files</h1>\n<a href=\"{start}\{\{ host }}/\{\{ file }}\">Get it</a>\n"
  with_site(() => {
    expect run_page(template, `{"host": "", "file": "evil.test"}`)
      == failure(1, "a.html:2: {another_site}: {link}")
  })
}

test "data can't send a ping's second address to another site" with scenarios {
  template = "<h1>Menu</h1>\n<a href=\"/\" ping=\"/count /\{\{ lang }}/\{\{ page }}\">Home</a>\n"
  with_site(() => {
    expect run_page(template, `{"lang": "", "page": "evil.test"}`)
      == failure(1, "a.html:2: {another_site}: //evil.test")
  })
}

test "a value is printed in a JSON string, and refused elsewhere in a script" with scenarios {
  with_site(() => {
    start = `<script type="application/json">["{{ name }}"`
    write_file("site/a.html", "{start}]</script>\n")
    expect run_command("render site a.html -d ann.json")
      == CommandResult { stdout: `<script type="application/json">["Ann & Co"]</script>` + "\n" }

    for rest in [`, {{ 4 }}]`, `, "\u00{{ 41 }}"]`, `]</script><script>let x = "{{ name }}"`] {
      write_file("site/a.html", "{start}\n{rest}</script>\n")
      outcome = run_command("render site a.html -d ann.json")
      expect outcome.exit_code == 1 and outcome.stdout == ""
      expect outcome.stderr.starts_with("stencil: a.html:2: a value ")
    }
  })
}

test "inputs that can't be used, and output that can't be saved" with scenarios {
  with_site(() => {
    expect run_command("render site gone.html")
      == failure(2, `can't read the template "gone.html": no such file or folder`)
    expect run_command("render site ../old.html") == failure(
      2,
      `can't read the template "../old.html": a name is a path inside the folder, with no . or ..`,
    )
    expect run_command("render site hello.html -d gone.json")
      == failure(2, "gone.json: no such file or folder")
    expect run_command("render site hello.html -d list.json")
      == failure(2, "list.json: must be an object")
    expect run_command("render site hello.html -d bo.json -o gone/a.html")
      == failure(3, "gone/a.html: no such file or folder")
    expect run_command("render site").exit_code == 2
  })
}

test "the page never replaces an input" with scenarios {
  with_site(() => {
    for out in ["bo.json", "site/hello.html"] {
      expect run_command("render site hello.html -d bo.json -o {out}")
        == failure(2, "{out} is one of the inputs")
    }
  })
}

test "whatever fails, the saved page is the old one or the new one" with scenarios {
  with_site(() => check_all_or_nothing("render site hello.html -d ann.json -o old.html"))
}

test "two runs that save the same page act as if one ran after the other" with scenarios {
  with_site(
    () => check_concurrent(
      "render site hello.html -d ann.json -o old.html",
      "render site hello.html -d bo.json -o old.html",
    )
  )
}

const example: [(Str, [u8])] = embed "../example/"

test "the example gives the page that is saved beside it" with scenarios {
  scenarios.run(main, autostart: false, files: example, () => {
    expect run_command("render templates lunch.html --data data.json")
      == CommandResult { stdout: try read_file("lunch.html") }
  })
}

fn with_blog(scene: fn()) {
  files = blog_files()
  scenarios.run(main, autostart: false, files: files.map(x => (x.0[..], x.1.bytes)), scene)
}

const fish = "t site.plan --data d.json --page 'posts/fish & chips.html'"

test "a page of a plan sees the data and its arguments, and no loop variable" with scenarios {
  with_blog(() => {
    expect run_command("render {fish}") == CommandResult {
      stdout: "<title>Fish &lt;3</title>\n<a href=\"/a%20b\">Ann</a>\n<p>no p, no loop</p>\n",
    }
  })
}

test "an explanation goes on into the plan" with scenarios {
  with_blog(() => {
    story = """
      2:10 "/a%20b"
        from post.html:3, a value escaped as a link
        via block body at base.html:2
        via extends "base.html" at post.html:1
        via page "post.html" at site.plan:4
        via item 3 of posts at site.plan:2
      """
    expect run_command("explain {fish} --at 2:12") == CommandResult { stdout: "{story}\n" }
  })
}

test "a message names the page and goes on into the plan, however long its trail is"
    with scenarios {
  with_blog(() => {
    in_plan = "\n  via page \"post.html\" at site.plan:4\n  via item 3 of posts at site.plan:2"
    write_file("t/post.html", `{{ p }}`)
    expect run_command("render {fish}") == failure(
      1,
      "post.html:1: can't print `p`, which is missing (in the page \"posts/fish & chips.html\"){in_plan}",
    )
    write_file("t/post.html", `{% component "post.html" %}{% endcomponent %}`)
    expect run_command("render {fish}").stderr.ends_with("\n  and 2990 more{in_plan}\n")
  })
}

test "--page checks every path and template, and renders only its own page" with scenarios {
  command = "{each("render", "explain")} t site.plan -d d.json --page posts/tea.html"
  with_blog(() => {
    write_file("d.json", blog_data(link: "javascript:alert(1)"))
    expect run_command(command).exit_code == 0
    write_file("d.json", blog_data(slug: "../../x"))
    expect run_command(command).stderr.starts_with("stencil: site.plan:5: a value in a path")
    write_file("d.json", blog_data(slug: "Tea"))
    expect run_command(command).stderr.starts_with("stencil: site.plan:4: two pages clash")
    write_file("d.json", blog_data())
    scenarios.remove_file("t/home.html")
    expect run_command(command)
      == failure(1, `site.plan:1: can't read the template "home.html": no such file or folder`)
  })
}

test "--page needs a plan, and a path that it gives" with scenarios {
  with_blog(() => {
    for path in ["posts/soon.html", "INDEX.html", "./index.html", "posts"] {
      expect run_command("render t site.plan -d d.json --page {path}")
        == failure(2, "site.plan gives no page \"{path}\"")
    }

    expect run_command("render t gone.plan --page a").exit_code == 2
    expect run_command("render t home.html --page a")
      == failure(1, "home.html:1: a plan can't have the tag `extends`")
    expect run_command("render t site.plan")
      == failure(1, "site.plan:1: a template can't have the tag `page`")
    write_file("t/own.plan", `{% page "own.plan" %}a{% endpage %}`)
    expect run_command("render t own.plan --page a")
      == failure(1, "own.plan:1: a template can't have the tag `page`")
  })
}

test "a page of a plan never replaces one of the site's inputs" with scenarios {
  with_blog(() => {
    for out in ["d.json", "t/site.plan", "t/base.html", "t/home.html"] {
      expect run_command("render {fish} -o {out}") == failure(2, "{out} is one of the inputs")
    }
  })
}

const build_blog = "build t site.plan --data d.json --out www/site"
const blog_paths = ["index.html", "posts/tea.html", "posts/fish & chips.html"]

// Runs a command that mustn't make or change any file or folder.
fn run_without_changes(command: Str) -> CommandResult {
  _ = run_command("--help")  // The fake disk only lists the scene's folders after a first run.
  before = scenarios.main_host().edit_disk(disk => (disk.files, disk.folders))
  outcome = run_command(command)
  expect scenarios.main_host().edit_disk(disk => (disk.files, disk.folders)) == before
  outcome
}

test "a build saves each page as `render --page` prints it" with scenarios {
  with_blog(() => {
    expect run_command(build_blog) == CommandResult {
      stdout: "wrote index.html\nwrote posts/tea.html\nwrote posts/fish & chips.html\n",
    }

    for path in blog_paths {
      expect run_command("render t site.plan -d d.json --page '{path}'")
        == CommandResult { stdout: try read_file("www/site/{path}") }
    }
  })
}

test "a second build saves only what differs, and other files stay" with scenarios {
  with_blog(() => {
    expect run_command(build_blog).exit_code == 0
    write_file("www/site/posts/other.txt", "mine")
    for link in ["/c", "/d"] {
      write_file("d.json", blog_data(link: link))
      expect run_command(build_blog) == CommandResult {
        stdout: "same index.html\nsame posts/tea.html\nwrote posts/fish & chips.html\n",
      }

      expect (try read_file("www/site/posts/fish & chips.html")).contains("href=\"{link}\"")
    }

    expect read_file("www/site/posts/other.txt") == "mine"
  })
}

test "a mistake in the last page, a refusal or a clash makes and changes nothing" with scenarios {
  was_built = each(false, true)
  (data, message) = each(
    (blog_data(link: "javascript:alert(1)", title: "New home"), "posts/fish & chips.html"),
    (blog_data(slug: "../../x", title: "New home"), "site.plan:5"),
    (blog_data(slug: "Tea", title: "New home"), "posts/Tea.html"),
  )
  with_blog(() => {
    if was_built { expect run_command(build_blog).exit_code == 0 }
    write_file("d.json", data)
    outcome = run_without_changes(build_blog)
    expect outcome.exit_code == 1 and outcome.stdout == "" and outcome.stderr.contains(message)
  })
}

test "a build needs --out, and does nothing if it reaches no page" with scenarios {
  with_blog(() => {
    expect run_without_changes("build t site.plan -d d.json").exit_code == 2
    expect run_without_changes("build t gone.plan -o www").exit_code == 2
    write_file("t/site.plan", `{% if false %}{% page "home.html" %}a{% endpage %}{% endif %}`)
    expect run_without_changes(build_blog) == CommandResult {}
  })
}

test "private-use characters in a path can't stand for another page's bytes" with scenarios {
  with_blog(() => {
    write_file("d.json", "\{\"names\": [\"é\", \"\u{10fec3}\u{10fea9}\"]}")
    write_file("t/n", `{{ n }}`)
    write_file(
      "t/site.plan",
      `{% for name in names %}{% page "n" n=loop.index %}{{ name }}{% endpage %}{% endfor %}`,
    )
    expect run_command(build_blog).exit_code == 0
    expect read_file("www/site/é") == "1"
  })
}

// Makes the plan ask for the template a.html at each of these paths.
fn write_plan(paths: [Str]) {
  write_file("t/a.html", "<p>\{\{ 1 }}</p>\n")
  write_file(
    "t/site.plan",
    paths.map(path => "\{% page 'a.html' %}{path}\{% endpage %}\n").join(""),
  )
}

test "a build never replaces an input" with scenarios {
  with_blog(() => {
    write_plan(["b.html", "a.html"])
    expect run_without_changes("build t site.plan --out t")
      == failure(2, "t/a.html is one of the inputs")
    write_file("t/base.html", "A page named d.json can't hold a value.")
    for input in ["d.json", "t/site.plan", "t/base.html"] {
      write_plan(["first", input])
      write_file("t/a.html", `{% extends "base.html" %}`)
      expect run_without_changes("build t site.plan -d d.json -o .")
        == failure(2, "{input} is one of the inputs")
    }
  })
}

test "a file or a folder that's in the way is found before anything is written" with scenarios {
  (existing, message) = each(
    ("www/site/a/b/c/d", "www/site/a/b/c: it's a folder"),
    ("www/site/a/b", "www/site/a/b: it isn't a folder"),
    ("www/site/a", "www/site/a: it isn't a folder"),
    ("www/site", "www/site: it isn't a folder"),
    ("www", "www/site: it isn't a folder"),
  )
  with_blog(() => {
    write_plan(["first/page", "a/b/c"])
    write_file(existing, "mine")
    expect run_without_changes(build_blog) == failure(3, message)
  })
}

test "no page is saved over another on a disk that takes their names for one" with scenarios {
  with_blog(() => {
    scenarios.main_host().edit_disk(disk => { disk.ignores_case = true })
    write_file("t/n", `{{ n }}`)
    write_file("t/site.plan", `{% page "n" n=1 %}É{% endpage %}{% page "n" n=2 %}é{% endpage %}`)
    expect run_command(build_blog) == failure(3, "www/site/é: it already exists")
    expect run_without_changes(build_blog)
      == failure(3, "www/site/é: on this disk, it's also www/site/É")
    expect read_file("www/site/É") == "1"
  })
}

test "two builds into one folder act as if one ran after the other" with scenarios {
  with_blog(() => {
    write_file("e.json", blog_data(link: "/c", title: "New home"))
    check_concurrent(build_blog, "build t site.plan --data e.json --out www/site")
  })
}

test "a site can be built on a disk that has no locks" with scenarios {
  with_blog(() => {
    scenarios.main_host().edit_disk(disk => { disk.has_flock = false })
    expect run_command(build_blog).exit_code == 0
  })
}

fn built_pages(out: Str) -> List<Text?> { blog_paths.map(path => read_file("{out}/{path}")) }

test "a full disk fails a build with 3, and leaves the old pages" with scenarios {
  with_blog(() => {
    expect run_command(build_blog).exit_code == 0
    write_file("d.json", blog_data(link: "/c", title: "New home"))
    scenarios.main_host().edit_disk(disk => { disk.free_bytes = 10 })
    expect run_without_changes(build_blog) == failure(3, "www/site/index.html: the disk is full")
  })
}

test "whatever fails in a build, each page is whole, and the next build finishes" with scenarios {
  with_blog(() => {
    expect run_command("build t site.plan -d d.json -o wanted").exit_code == 0
    wanted = built_pages("wanted")
    write_file("old.json", blog_data(slug: "gone", title: "Old home"))
    expect run_command("build t site.plan -d old.json -o www/site").exit_code == 0
    before = built_pages("www/site")

    outcome = simulate(() => run_command(build_blog))
    for index, page in built_pages("www/site") {
      expect page == wanted[index] or (page == before[index] and outcome.exit_code != 0)
    }

    expect run_command(build_blog).exit_code == 0
    expect built_pages("www/site") == wanted
  })
}

test "the example's plan builds its site" with scenarios {
  scenarios.run(main, autostart: false, files: example, () => {
    expect run_command("build templates site.plan --data data.json --out www").stdout
      == "wrote index.html\nwrote dishes/fish & chips.html\nwrote dishes/soup.html\n"
    expect read_file("www/index.html") == read_file("lunch.html")
    expect (try read_file("www/dishes/soup.html")).contains(
      "<h1>&quot;Soup&quot;</h1>\n<p>£4.00</p>"
    )
  })
}

fn not_html(source: Str) -> Text {
  "stencil: {source}: a value can't go in a .js, .mjs, .css or .json page, where HTML's escapes don't work"
}

test "a value can't run as code in a script that is rendered alone" with scenarios {
  with_site(() => {
    write_file("site/app.js", "// The page.\nvar page = \{\{ 'alert(1)' }};\n")
    expect run_command("render site app.js")
      == CommandResult { exit_code: 1, stderr: "{not_html("app.js:2")}\n" }
  })
}

test "a plan can't put a value in a JSON file" with scenarios {
  with_blog(() => {
    write_file(
      "t/site.plan",
      """
        \{% page "a.html" %}index.html\{% endpage %}
        \{% page "search.txt" %}search.JSON\{% endpage %}
        """,
    )
    write_file("t/a.html", "<h1>\{\{ title }}</h1>\n")
    write_file("t/search.txt", "[\n\"\{\{ title }}\"\n]\n")
    write_file("d.json", `{"title": "Ann's"}`)
    outcome = run_without_changes(build_blog)
    expect outcome.exit_code == 1 and outcome.stderr.starts_with(not_html("search.txt:2"))
  })
}

test "a stylesheet with no value is built, and so is a page with any other name" with scenarios {
  with_blog(() => {
    write_file(
      "t/site.plan",
      """
        \{% page "site.css" %}site.css\{% endpage %}
        \{% page "feed.xml" %}feed.xml\{% endpage %}
        \{% page "a.html" %}\{\{ slug }}/index.html\{% endpage %}
        """,
    )
    style = "@media print\{ #nav\{display:none}}\n"
    write_file(
      "t/site.css",
      "\{# for paper #}\n\{% if plain %}\n{style}\{% else %}\{\{ title }}\{% endif %}",
    )
    write_file("t/feed.xml", "<feed><title>\{\{ title }}</title></feed>\n")
    write_file("t/a.html", `{% component "b.js" x=title %}{% endcomponent %}`)
    write_file("t/b.js", `<p>{{ x }}</p>`)
    write_file("d.json", `{"title": "Ann's", "slug": "node.js", "plain": true}`)
    expect run_command(build_blog)
      == CommandResult { stdout: "wrote site.css\nwrote feed.xml\nwrote node.js/index.html\n" }
    expect read_file("www/site/site.css") == style
    expect read_file("www/site/feed.xml") == "<feed><title>Ann&#39;s</title></feed>\n"
    expect read_file("www/site/node.js/index.html") == "<p>Ann&#39;s</p>"
  })
}

// Each of these puts a value in the page, from the second line of the template `inner`.
const ways_in = [
  `{% extends "inner" %}`,
  `{% component "inner" %}{% endcomponent %}`,
  `{% for x in xs %}a < b{% component "inner" %}{% endcomponent %}{% endfor %}`,
]

test "every command refuses a value just when the page's name isn't HTML's" with scenarios {
  (name, is_html) = each(
    ("a.js", false),
    ("a.html.MJS", false),
    ("in/a.Css", false),
    (".json", false),
    ("a.js.html", true),
    ("a.css/json", true),
    ("a.jsonp", true),
    ("a.cjs", true),
  )
  value = each("1", "''")

  // A plan's page goes by its path, whatever its template is called.
  template = if is_html { "page.js" } else { "page.html" }
  with_site(() => {
    write_file("d.json", `{"xs": [1]}`)
    write_file("site/inner", "\n\{\{ {value} }}")
    write_file("site/plan", "\{% page '{template}' %}{name}\{% endpage %}")
    for way in ways_in {
      for file in [name, template] { write_file("site/{file}", way) }
      for command in [
        "render site {name}",
        "explain site {name}",
        "render site plan --page {name}",
        "explain site plan --page {name}",
        "build site plan -o www",
      ] {
        outcome = run_command("{command} -d d.json")
        expect (command, outcome.exit_code) == (command, if is_html { 0 } else { 1 })
        expect is_html or (outcome.stdout == "" and outcome.stderr.starts_with(not_html("inner:2")))
      }
    }
  })
}

test "minified CSS can't swallow the page up to a later comment" with scenarios {
  template = """
    <style>@media print\{#nav\{display:none}}</style>
    <h1>Hello</h1>
    \{# note #}
    <style>p\{margin:0}</style>
    """
  with_site(() => {
    expect run_page(template) == failure(
      1,
      "a.html:1: this comment holds another \{#; if it isn't a comment, put it in `verbatim`",
    )
  })
}

test "a % in a link can't eat a value, and the value's own line is named" with scenarios {
  with_site(() => {
    expect run_page("<p>\n<a href=\"/find?like=%\{\{ q }}%\n\">Find</a>\n", `{"q": "cafe"}`)
      == failure(
        1,
        "a.html:2: this value would continue the `%` before it in the link; write that as `%25`",
      )
  })
}

test "a pasted address loses the whitespace at its ends, and a later value doesn't" with scenarios {
  template = """
    <a href="\{\{ u }}" ping="/count?a=1 \{\{ u }} /users/\{\{ id }}/seen">Go</a>
    <img srcset="\{\{ u }} 2x">
    <a href="/find?like=%25\{\{ q }}%25" title="100%\{\{ q }}">Find</a>
    <a href="ftp://\{\{ host }}/\{\{ id }}">Get it</a>
    """
  data = `{"u": " \thttps://x.test/a b\r\n", "id": "a/b", "q": " cafe ", "host": "x.test"}`
  page = """
    <a href="https://x.test/a%20b" ping="/count?a=1 https://x.test/a%20b /users/a%2Fb/seen">Go</a>
    <img srcset="https://x.test/a%20b 2x">
    <a href="/find?like=%25%20cafe%20%25" title="100% cafe ">Find</a>
    <a href="ftp://x.test/a%2Fb">Get it</a>
    """
  with_site(() => {
    expect run_page(template, data) == CommandResult { stdout: page }
  })
}

test "a script is refused as a link, even after a space" with scenarios {
  with_site(() => {
    expect run_page(
      "<h1>Links</h1>\n<a href=\"\{\{ u }}\">Go</a>\n",
      `{"u": " javascript:alert(1)"}`,
    )
      == failure(
        1,
        "a.html:2: a value can't make, or be part of, a link that begins with javascript:",
      )
  })
}
