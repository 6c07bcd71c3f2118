// Which characters count as whitespace in each place.
import ./rendering { outcome_of }

const candidates = "\u{1}\t\n\u{b}\u{c}\r \u{a0}\u{200b}a"

// Returns the candidates that give this outcome, in place of each `_` in the page.
fn taken_in(page: Str, outcome: fn(Char) -> Text) -> Text {
  var taken = ""
  for char in candidates.chars {
    templates = [("page", page.replace("_", "{char}")[..]), ("base", `{% block a %}{% endblock %}`)]
    if outcome_of(templates) == outcome(char) { taken.push_char(char) }
  }

  taken
}

test "a dash and the start of a link drop only spaces, tabs and line breaks" {
  expect taken_in(`(_{{- 1 -}}_)`, _ => "(1)") == "\t\n\r "
  expect taken_in(`<a href="{{ '_/a_' }}">`, _ => `<a href="/a">`) == "\t\n\r "
}

test "a tag that is alone on its line takes only its own indentation" {
  expect taken_in("(\n_\{# a #}\n)", _ => "(\n)") == "\t "
}

test "a form feed may be between the words of a template's tag" {
  expect taken_in(`{{_1_}}`, _ => "1") == "\t\n\u{c}\r "
}

test "a form feed is also a space in an HTML tag, and between addresses" {
  expect taken_in(`<a_href="/{{ '/' }}">`, char => "<a{char}href=\"/%2F\">") == "\t\n\u{c}\r "
  expect taken_in(`<a ping="/a_{{ '/' }}">`, char => "<a ping=\"/a{char}/\">") == "\t\n\u{c}\r "
}

test "a link is judged without the tabs and line breaks in it, or the control characters before it" {
  refused = "a value can't make, or be part of, a link that begins with data:"
  message = ["page:1: {refused}", "page:2: {refused}"]
  expect taken_in(`<a href="da_ta:{{ 1 }}">`, char => message[Int(char == '\n')]) == "\t\n\r"
  expect taken_in(`<a href="_data:{{ 1 }}">`, char => message[Int(char == '\n')])
    == "\u{1}\t\n\u{b}\u{c}\r "
}

test "anything invisible may be outside the blocks of a page that has a layout" {
  page = each(`_{% extends "base" %}`, `{% extends "base" %}_`)
  expect taken_in(page, _ => "") == "\t\n\u{b}\u{c}\r \u{a0}\u{200b}"
}

fn filled_with(fragment: Str, component: Str) -> Text {
  outcome_of([("page", "\{% component 'c' %}{fragment}\{% endcomponent %}"), ("c", component)])
}

test "a fragment can be just a no-break space" {
  cell = `<td>{% slot %}empty{% endslot %}</td>`
  expect filled_with("\u{a0}", cell) == "<td>\u{a0}</td>"
}

test "a no-break space is ignored outside a block, but no slot or dash drops it" {
  page = """
    \{% extends "base" %}\u{a0}
    \{% block b %}[\{% component "c" %}\u{a0}\{% endcomponent %}][\{% component "c" %} \t\{% endcomponent %}][\u{a0} \{\{- 1 -}} \u{c}]\{% endblock %}
    """
  expect outcome_of([
    ("page", page),
    ("base", `<p>{% block b %}{% endblock %}</p>`),
    ("c", `{% slot %}empty{% endslot %}`),
  ]) == "<p>[\u{a0}][empty][\u{a0}1\u{c}]</p>"
}

test "any character fills a slot, except the whitespace that lays out a template" {
  var dropped = ""
  for code in 0..=0xffff {
    char = Char.of(u32(code)) else continue
    if char == '{' { continue }  // It would begin a tag with the brace after it.
    page = filled_with("{char}", `({% slot %}{% endslot %})`)
    if page != "({char})" { dropped.push_char(char) }
  }

  expect dropped == "\t\n\r "
}
