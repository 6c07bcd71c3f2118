// A small site with a plan, for tests that run the real main.
const plan = [
  `{% page "home.html" %}index.html{% endpage %}`,
  `{% for p in posts %}`,
  `  {% if not p.draft %}`,
  `    {% page "post.html" post=p title=p.title %}`,
  `      posts/{{ p.slug }}.html`,
  `    {% endpage %}`,
  `  {% endif %}`,
  `{% endfor %}`,
]

const base = [`<title>{{ title }}</title>`, `{% block body %}`, `{% endblock %}`]

const home = [
  `{% extends "base.html" %}`,
  `{% block body %}`,
  `{% for p in posts %}`,
  `{% if not p.draft %}`,
  `<a href="/posts/{{ p.slug }}.html">{{ p.title }}</a>`,
  `{% endif %}`,
  `{% endfor %}`,
  `{% endblock %}`,
]

const post = [
  `{% extends "base.html" %}`,
  `{% block body %}`,
  `<a href="{{ post.link }}">{{ owner }}</a>`,
  `<p>{{ p.slug or "no p" }}, {{ loop.index or "no loop" }}</p>`,
  `{% endblock %}`,
]

pub const build_blog = "build t site.plan --data d.json --out www/site"

// The slug and the link are those of the last post.
pub fn blog_data(slug: Str = "fish & chips", link: Str = "/a b", title: Str = "Home") -> Text {
  """
    \{"title": "{title}", "owner": "Ann", "posts": [
      \{"slug": "tea", "title": "Tea", "link": "/t"},
      \{"slug": "soon", "title": "Soon", "draft": true},
      \{"slug": "{slug}", "title": "Fish <3", "link": "{link}"}]}
    """
}

pub fn blog_files() -> List<(Text, Text)> {
  [
    ("t/site.plan", plan.join("\n") + "\n"),
    ("t/base.html", base.join("\n") + "\n"),
    ("t/home.html", home.join("\n") + "\n"),
    ("t/post.html", post.join("\n") + "\n"),
    ("d.json", blog_data()),
  ]
}
