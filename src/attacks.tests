// Tries hostile data in generated templates, and judges the page by the library's tokenizer.
import html
import json
import tasks
import ./origin { Problem }
import ./rendering { outcome_of, page_of }

// The ways that a template may use a value, whether or not they're allowed.
table Use       | text: Str {
  in_text       | `{{ x }}`
  attribute     | `<p title="{{ x }}">`
  single_quotes | `<p title='a {{ x }}'>`
  link          | `<a href="{{ x }}">`
  joined_link   | `<a href="{{ x }}{{ x }}:">`
  query         | `<a href='/?q={{ x }}'>`
  title         | `<title>{{ x }}</title>`
  textarea      | `<textarea>{{ x }}</textarea>`
  in_svg        | `<svg><title>{{ x }}</title></svg>`
  fragment      | `{% component "card" %}{{ x }}{% endcomponent %}`
  comment       | `<!-- <a href=" -->`
  script        | `<script>"<p title='"</script>`
  open_tag      | "<p "
  less_than     | "<"
  greater_than  | ">"
}

table Poison | text: Str {
  open       | "<"
  close      | ">"
  tag        | "<script>"
  end_tag    | "</title></textarea>"
  double     | "\""
  single     | "'"
  handler    | " onclick=x "
  comment    | "<!--"
  reference  | "&lt;"
  scheme     | "JavaScript"
  colon      | ":"
  tab        | "\t"
}

// The page's tags and the names of their attributes, or none if the page is refused.
fn skeleton(uses: [Use], value: Str) -> List<Text>? {
  template = uses.map(use => use.text).join("")
  card = `<b id="{% slot %}{% endslot %}">{% slot %}{% endslot %}</b>`
  page = page_of(
    [("page", template), ("card", card)],
    json.object().put("x", value).finish(),
  ) catch Problem(_) {
    return none
  }

  var parts = List<Text>()
  for token in html.tokens(page.bytes.utf8_lossy()) {
    match token {
      :start(tag) => {
        parts.push("<{tag.name} {tag.attributes.map(attribute => attribute.0).join(" ")}")
        link = (tag.get("href") else "").replace("\t", "").trim().lower_ascii()
        expect not link.starts_with("javascript:")
      }
      :end(name) => parts.push("</{name}")
      :comment(_) => parts.push("<!")
      :text(_) => {}
    }
  }

  parts
}

test "no data changes the page's tags or makes a link a script" (
  uses: List<Use>,
  poisons: List<Poison>,
) {
  value = poisons.map(poison => poison.text).join("")
  for few in uses.chunks(3) {
    if skeleton(few, value) is some(parts) {
      expect skeleton(few, "/") == parts
    } else if not few.any(use => use is :link | :joined_link) {
      // Outside a link, whether a page is refused doesn't depend on what the value is.
      expect skeleton(few, "/") is none
    }
  }
}

const every_tag = """
  \{% extends "layout" %}\{# é #}
  \{% block a -%}
    \{% for x in xs %}\{% if not (x.y[0] == 1 and x or "a" ~ 'b') %}<a href="\{\{ x }}">\{% elif x %}
    \{% else %}\{% parent %}\{% endif %}\{% else %}\{% verbatim %}\{\{\{% endverbatim %}\{% endfor %}
    \{% component "card" a=xs %}\{\{- 1.5 }}\{% fill b %}\{% slot c %}\{% endslot %}\{% endfill %}\{% endcomponent %}
  \{% endblock %}
  """

test "a damaged template is rendered or refused" (position: u16, poison: Poison?, cut_size: u8) {
  at = Int(position) % every_tag.size
  rest = every_tag.bytes[min(at + Int(cut_size), every_tag.size)..]
  page = concat([every_tag.bytes[..at], poison?.text else "", rest]).utf8_lossy()
  layout = `{% block a %}{% endblock %}`
  card = `{% slot %}{% endslot %}{% slot b %}{% endslot %}`
  _ = tasks.isolated(limits: tasks.Limits { cpu: :total(5s), memory: 1 << 28 }, () => {
    outcome_of([("page", page), ("layout", layout), ("card", card)], `{"xs": [0, "a"]}`).size
  })
}
