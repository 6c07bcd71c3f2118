import ./origin { Source }
import ./rendering { outcome_of }

fn on_line(line: Int) -> Origin { Origin { source: Source { template: Frozen.of("a"), line } } }

test "each byte belongs to the line that added it" {
  var page = Page.new("a.html")
  page.add_markup("<b>", on_line(1))
  page.add_value("", on_line(2))
  page.add_value("<", on_line(3))
  page.add_markup("</b>", on_line(4))
  expect page.bytes == "<b>&lt;</b>".bytes
  expect page.check_end() succeeds

  lines = List.filled_by(11, offset => page.pieces[page.piece_index(offset)].origin.source.line)
  expect lines == [1, 1, 1, 3, 3, 3, 3, 4, 4, 4, 4]
  expect page.pieces[1].content == :value(:text)
}

test "a refused value is blamed on its line, with the way there" {
  var page = Page.new("a.html")
  page.add_markup("<", on_line(1))
  origin = Origin { ..on_line(2), trail: on_line(9).follow(:slot("top")) }
  message = {
    page.add_value("script", origin)
    ""
  } catch problem {
    problem.text()
  }

  expect message
    == "a:2: a value can't follow `<`, or name a tag or an attribute\n  via slot top at a:9"
  expect page.bytes == "<".bytes
}

test "a page can't end in a link that hasn't been checked" {
  var page = Page.new("a.html")
  page.add_markup(`<a href="`, on_line(1))
  page.add_value("javascript:x", on_line(1))
  expect page.check_end() fails Problem {
    message: "the page ends inside the href attribute of <a>",
    ..,
  }
}

test "a line break that begins a <pre> or a <textarea> gets another for the browser to drop" {
  template = """
    <textarea name="a">\{\{ p }}</textarea>
    <PRE>\{\{ empty }}\{\{ q }}\{\{ p }}</PRE>
    <pre>\n\{\{ p }}</pre>
    <pre><code>\{\{ p }}</code></pre>
    <p>\{\{ p }}</p>
    """
  expect outcome_of([("page", template)], `{"p": "\nx", "q": "\r\ny", "empty": ""}`) == """
    <textarea name="a">\n\nx</textarea>
    <PRE>\n\r\ny\nx</PRE>
    <pre>\n\nx</pre>
    <pre><code>\nx</code></pre>
    <p>\nx</p>
    """
}
