// The proofs begin with parsed templates. This tests their lines and their comments.
import server/scenarios
import ./main { failure, run_page, with_site }
import ./rendering { outcome_of, page_of }

// Each `@` becomes the number of the line that it's on.
table TemplateBit | text: Str {
  word            | "w@"
  space           | " \t"
  line_feed       | "\n"
  windows         | "\r\n"
  value           | `{{ @ }}`
  trimmed         | `{{- @ -}}`
  long_value      | "\{\{ @\n}}"
  comment         | "\{# a\nb #}"
  trimming        | "\{#- a -#}"
  condition       | "\{% if true %}\nw@\n  \{% endif -%}"
  verbatim        | "\{% verbatim %}\n\{\{w@\n\{% endverbatim %}"
}

test "each piece is on the line that it names, whatever whitespace is dropped" (
  bits: List<TemplateBit>,
  has_mark: Bool,
) {
  var template = if has_mark { "\u{feff}" } else { "" }, line = 1, numbers = List<Int>()
  for char in bits.map(bit => bit.text).join("").chars {
    if char == '\n' { line += 1 }
    if char == '@' {
      template.add("{line}")
      numbers.push(line)
    } else {
      template.push_char(char)
    }
  }

  page = page_of([("page", template)], `{}`)
  lines = template.split('\n').map(text => "{text}\n")
  var found = List<Int>()
  for piece in page.pieces {
    text = page.bytes[piece.start..piece.end].utf8_lossy()
    expect lines[piece.origin.source.line - 1].contains(text)
    for digits in text.split_in(ascii_set("w\{ \t\r\n")) {
      number = digits.to_int() else continue
      expect number == piece.origin.source.line
      found.push(number)
    }
  }

  expect found == numbers
}

// What an author writes, and what they mean the page to show of it.
table Meant     | written: Str                                 | shown: Str {
  text          | "a\nb"                                       | "a\nb"
  braces        | "\{ #a\{}}"                                  | "\{ #a\{}}"
  comment       | "\{# a\n\{ # #}"                             | ""
  empty_comment | "\{##}"                                      | ""
  brace_comment | "\{#f() \{#}"                                | ""
  kept_css      | "\{% verbatim %}p\{#a\{}}\{% endverbatim %}" | "p\{#a\{}}"
  bare_css      | "p\{#a\{}}"                                  | "p\{#a\{}}"
}

test "a page has all its author's text, or is refused where CSS looks like a comment" (
  parts: List<Meant>,
) {
  outcome = outcome_of([("page", "a" + parts.map(part => part.written).join(""))])
  if parts.find(:bare_css) is some(index) {
    line = 1 + parts[..index].sum(part => part.written.count("\n"))
    expect outcome.starts_with("page:{line}: this comment ") and outcome.contains("`verbatim`")
  } else {
    expect outcome == "a" + parts.map(part => part.shown).join("")
  }
}

test "minified CSS can't swallow the page up to a later comment" with scenarios {
  template = """
    <style>@media print\{#nav\{display:none}}</style>
    <h1>Hello</h1>
    \{# note #}
    <style>p\{margin:0}</style>
    """
  with_site(() => {
    expect run_page(template) == failure(
      1,
      "a.html:1: this comment holds another \{#; if it isn't a comment, put it in `verbatim`",
    )
  })
}
