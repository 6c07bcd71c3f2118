const blog =
  `{"tags": ["x", "y"], "none": [], "posts": [{"slug": "a & b"}, {"slug": "c/d", "draft": true}]}`

fn plan_of(lines: [Str]) -> Plan {
  Plan.follow(Template.parse("plan", lines.join("\n"), :plan), Variables.parse(blog))
}

// Returns the plan's paths, or the message if it's refused.
fn paths_of(lines: [Str]) -> Text {
  plan = plan_of(lines) catch Problem(problem) { return problem.text() }
  plan.entries.map(entry => entry.path.text).join(", ")
}

fn page(path: Str) -> Text { "\{% page 'a' %}{path}\{% endpage %}" }

test "the pages that are reached are listed in order" {
  expect paths_of([]) == ""
  expect paths_of([
    page("z"),
    `{% for p in posts %}{% if p.draft %}`,
    page(`drafts/{{ loop.index }}`),
    `{% elif p.slug %}{% for tag in tags %}`,
    page(`{{ tag }}/{{ p.slug }}`),
    `{% endfor %}{% else %}`,
    page("never"),
    `{% endif %}{% endfor %}{% for p in none %}{% else %}`,
    page("empty"),
    `{% endfor %}`,
  ]) == "z, x/a & b, y/a & b, drafts/2, empty"
}

test "a path can have choices, loops and comments, and is trimmed once they're carried out" {
  expect paths_of([page(`{% for t in tags %}{{ t }}/{% endfor %}{# c #}i`)]) == "x/y/i"
  expect paths_of([page(` {# c #} {% if none %}a{% else %} b {% endif %} `)]) == "b"
  expect paths_of([page("\r\n  \{\{ ' a ' }}\r\n")]) == " a "
}

test "a refusal or a mistake names its line and its loop items" {
  in_loop = "\n  via item 2 of posts at plan:1"
  expect paths_of([`{% for p in posts %}`, page("\n\{\{ p.slug }}"), `{% endfor %}`])
    == `plan:3: a value in a path can't have a /, but this one is "c/d"` + in_loop
  expect paths_of([
    `{% for p in posts %}`,
    page(`a/{% if loop.first %}b{% endif %}`),
    `{% endfor %}`,
  ]) == `plan:2: a path can't have an empty part, but this one is "a/"` + in_loop
  expect paths_of([page(`{{ gone }}`)]) == "plan:1: can't print `gone`, which is missing"
  expect paths_of([`{% for x in gone %}{% endfor %}`])
    == "plan:1: can't loop over `gone`, which is missing"
  expect paths_of([`{% if none %}`, `{% elif tags ~ 1 %}{% endif %}`])
    == "plan:2: can't print `tags`, which is a list"
  expect paths_of(["", `{% page "a" x=tags ~ 1 %}a{% endpage %}`])
    == "plan:2: can't print `tags`, which is a list"
}

test "a clash gives both paths, each with its line and its loop items" {
  expect paths_of([
    `{% for tag in tags %}`,
    page(`{{ tag }}/index`),
    `{% endfor %}{% for p in posts %}{% if loop.first %}`,
    page("Y"),
    `{% endif %}{% endfor %}`,
  ]) == """
    plan:4: two pages clash:
      "y/index" at plan:2
        via item 2 of tags at plan:1
      "Y" at plan:4
        via item 1 of posts at plan:3
    """
}
