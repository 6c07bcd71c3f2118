// How a value is written in an address: whether it begins the link, and what it may follow.
import html
import url
import server/scenarios { CommandResult }
import ./explain { explain }
import ./links { link_from }
import ./main { failure, run_page, with_site }
import ./origin { Problem }
import ./rendering { outcome_of, page_with, shown }
import ./scraps { Scrap, for_each_sequence, scraps_of, source_of }
import ./tracker { Tracker }

test "only the first value of an address begins it, even if that is blank" {
  template = """
    <a href="\u{c}\{\{ u }}">1</a>
    <a href="\{\{ blank }}\{\{ u }}" ping="\{\{ blank }}\{\{ u }} \{\{ u }}">2</a>
    <img srcset="\{\{ u }}\{\{ u }} 1x,\{\{ u }} 2x">
    <meta http-equiv="refresh" content="0;url= \{\{ blank }}\{\{ u }}">
    <a href="\{\{ odd }}">3</a>
    """
  expect outcome_of([("page", template)], `{"u": " /a b", "blank": " ", "odd": "\f/a"}`) == """
    <a href="\u{c}/a%20b">1</a>
    <a href="%20%2Fa%20b" ping="%20%2Fa%20b /a%20b">2</a>
    <img srcset="/a%20b%20%2Fa%20b 1x,/a%20b 2x">
    <meta http-equiv="refresh" content="0;url= %20%2Fa%20b">
    <a href="%0C/a">3</a>
    """
}

test "a space that is a character reference begins a lone link, but no other address" {
  expect shown(`<a href="&#32;$">`, "/a") == `<a href="&#32;%2Fa">`

  opening = each(`<a ping="`, `<img srcset="`, `<meta http-equiv=refresh content="0;url=`)
  expect shown(opening + `&#32;$">`, "/a") == opening + `&#32;/a">`
}

test "a pasted address loses the whitespace at its ends, and a later value doesn't" with scenarios {
  template = """
    <a href="\{\{ u }}" ping="/count?a=1 \{\{ u }} /users/\{\{ id }}/seen">Go</a>
    <img srcset="\{\{ u }} 2x">
    <a href="/find?like=%25\{\{ q }}%25" title="100%\{\{ q }}">Find</a>
    <a href="ftp://\{\{ host }}/\{\{ id }}">Get it</a>
    """
  data = `{"u": " \thttps://x.test/a b\r\n", "id": "a/b", "q": " cafe ", "host": "x.test"}`
  page = """
    <a href="https://x.test/a%20b" ping="/count?a=1 https://x.test/a%20b /users/a%2Fb/seen">Go</a>
    <img srcset="https://x.test/a%20b 2x">
    <a href="/find?like=%25%20cafe%20%25" title="100% cafe ">Find</a>
    <a href="ftp://x.test/a%2Fb">Get it</a>
    """
  with_site(() => {
    expect run_page(template, data) == CommandResult { stdout: page }
  })
}

// The page's text and where each piece of it came from, or the message.
fn explained(template: Str, value: Str) -> Text {
  page = page_with(template, value) catch Problem(problem) { return problem.text() }
  explain(page, :everything)
}

test "whitespace around a value that begins a link changes nothing" {
  opening = each(
    `<a href="`,
    `<img src=" `,
    `<img srcset="`,
    `<img srcset="/a 1x, `,
    `<a ping="/a `,
    `<meta http-equiv=refresh content="0;url=`,
  )
  pads = ["", " ", "\t", "\n", "\r", " \r\n\t "]
  for rest in ["", "/b", "//b", ":b", " 2x", `{{ " b" }}`] {
    template = "{opening}${rest}\">"
    for value in [
      "", "/", "/a b", "https://a.test", "data", "javascript:a", "a,b", "a,", "'a", "a%",
    ] {
      wanted = (template, value, explained(template, value))
      for before in pads {
        for after in pads {
          expect (template, value, explained(template, before + value + after)) == wanted
        }
      }
    }
  }
}

test "no other character is dropped, nor whitespace anywhere else" {
  blank = each("\u{c}", "\u{b}", "\u{0}", "\u{a0}")
  encoded = blank.percent_encode()
  expect shown(`<a href="$">`, "{blank} a {blank}") == "<a href=\"{encoded}%20a%20{encoded}\">"
  expect shown(`<a href="{{ "" }}$/$" title="$">$`, " a\t")
    == "<a href=\"%20a%09/%20a%09\" title=\" a\t\"> a\t"
}

// The tests from here are about a value that follows a `%`.

test "a % in a link can't eat a value, and the value's own line is named" with scenarios {
  with_site(() => {
    expect run_page("<p>\n<a href=\"/find?like=%\{\{ q }}%\n\">Find</a>\n", `{"q": "cafe"}`)
      == failure(
        1,
        "a.html:2: this value would continue the `%` before it in the link; write that as `%25`",
      )
  })
}

test "a value can follow a % that is written out, or that isn't in its link" {
  expect link_from("/find?like=%25$%25", ["cafe"]) == "/find?like=%25cafe%25"

  var tracker = Tracker.new()
  tracker.read(each("100%", `<a href="%" title="%2`, "<a ping='%\n", `<a href="%" src="`))
  expect tracker.read_value("") succeeds
  expect tracker.read_value("cafe").1 == "cafe".bytes
}

// What a server reads from a link. It keeps a `%` that begins no escape.
fn decoded(link: [Scrap]) -> List<u8> {
  text = html.unescape_attribute(link.map(scrap => scrap.0).join("")).replace("\n", "")
  url.parse_query_bytes("q={text}", :ampersand)[0].value
}

// Whether a server would misread some text in the place of a value that is part of the link.
pub fn may_be_misread(link: [Scrap]) -> Bool {
  for index in 1..link.size {
    before = link[..index]
    if link[index].1 and decoded(before + [("cafe", true)]) != concat([decoded(before), "cafe"]) {
      return true
    }
  }

  false
}

test "every kind of link refuses a value just where a server could misread it" {
  set_time_limit(120s)

  // A browser ignores a line break in an address, unless it's in a list of them.
  (opening, gap) = each(
    (`<a href="`, "\n"),
    (`<embed src="/?`, "\n"),
    (`<meta http-equiv=refresh content="0;url=`, "\n"),
    (`<a ping="/a% `, ""),
    (`<img srcset="/a% 1x,`, ""),
  )
  starts: List<Scrap> = [("/?q=", false), ("/?q=%", true), ("/?q=%2", true)]
  start = starts[each(0..if opening.starts_with("<embed") { 1 } else { 3 })]
  choices = scraps_of(["%", "&percnt;", "2", "F", "&#97;", "g", gap], ["", "cafe"])
  for_each_sequence([start], choices, 4, link => {
    template = "{opening}{source_of(link)}\">"
    outcome = shown(template)
    is_right = if may_be_misread(link) {
      outcome.contains("`%25`")
    } else {
      outcome.starts_with(opening)
    }

    expect (template, is_right) == (template, true)
  })
}
