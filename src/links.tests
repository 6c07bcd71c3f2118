import html
import url
import ./explain { explain }
import ./origin { Problem }
import ./scraps { Scrap, attribute_from, for_each_sequence, scraps_of, source_of }
import ./rendering { outcome_of, page_with, shown }

// Each of these is a tag and an attribute that a browser follows or fetches.
const links = """
  a href,area href,link href,math href,use href,a xlink:href,use XLINK:HREF,form action
  button formaction,input formaction,img src,frame src,video poster,q cite,body background
  img longdesc,html manifest,a ping
  """

// These decide which code the page loads.
const script_links = """
  script src,script href,script xlink:href,base href,embed src,object data,object codebase
  """

fn one_of(names: Str) -> Text {
  list = names.split_in(ascii_set(",\n")).list()
  list[each(0..list.size)]
}

test "every kind of link takes an address, and refuses a script" {
  link = one_of(links)
  template = "<{link}=\"$\">"
  expect shown(template, "https://a.test/b c") == "<{link}=\"https://a.test/b%20c\">"

  scheme = each("javascript", "VBScript", "data")
  refused =
    "page:1: a value can't make, or be part of, a link that begins with {scheme.lower_ascii()}:"
  expect shown(template, "{scheme}:f()") == refused
  expect shown("<{link}='{scheme}:f($)'>", "1") == refused
}

test "an attribute's tag and name say whether it's a link" {
  template = """
    <video poster="$" title="$" data-src="$"></video>
    <script src="/app.js?v=$"></script>
    <p data="$" content="0;url=$" http-equiv="refresh"></p>
    <svg><title>$</title><use xlink:href="#$"/></svg>
    <noscript><img src="/pixel?id=$"></noscript>
    """
  expect shown(template, "a/b & c") == """
    <video poster="a/b%20&amp;%20c" title="a/b &amp; c" data-src="a/b &amp; c"></video>
    <script src="/app.js?v=a%2Fb%20%26%20c"></script>
    <p data="a/b &amp; c" content="0;url=a/b &amp; c" http-equiv="refresh"></p>
    <svg><title>a/b &amp; c</title><use xlink:href="#a%2Fb%20%26%20c"/></svg>
    <noscript><img src="/pixel?id=a%2Fb%20%26%20c"></noscript>
    """
}

test "data may be the whole address of a <link> or an <iframe>" {
  template = each(`<link rel=stylesheet href="$">`, `<iframe src="$"></iframe>`)
  expect shown(template, "https://b.test/a") == template.replace("$", "https://b.test/a")
}

test "data can't choose which code is loaded, but can go in its query" {
  link = one_of(script_links)
  tag = link.cut(' ').0
  end = if tag == "script" { "</script>" } else { "" }
  start = each("", "/js/", "https://", "https://a.test")
  expect shown("<{link}=\"{start}$\">{end}", "a")
    == "page:1: a value can't choose the address in <{tag}>, so it has to follow a `?`"
  expect shown("<{link}=\"/a?v=$\">{end}", "/") == "<{link}=\"/a?v=%2F\">{end}"
  expect shown("<{link}=\"data:,a?$\">{end}", "a")
    == "page:1: a value can't make, or be part of, a link that begins with data:"
}

test "one script's query doesn't count for the next" {
  template = "<script src=\"/app.js?v=$\"></script>\n<script src=\"/js/$\"></script>"
  expect shown(template, "menu.js")
    == "page:2: a value can't choose the address in <script>, so it has to follow a `?`"
}

test "data can't go in an attribute that is code, or that sets another" {
  place = one_of(
    "a onclick,svg onload,p style,iframe srcdoc,set attributename,set to\n"
      + "animate from,animate to,animate by,animate values"
  )
  expect shown("<{place}=\"$\">", "a")
    == "page:1: a value can't go in the {place.cut(' ').1 else ""} attribute, which holds code"
}

test "data can't run as a framework's code" {
  expect shown(`<div x-data="{n: '$'}"></div>`, "'+alert(1)+'")
    == "page:1: a value can't go in the x-data attribute, which holds code"
}

test "an attribute is a framework's just when its name begins as one does" {
  name = one_of("x-init,X-On:click,v-if,V-,hx-on,hx-on::load,DATA-HX-ON-click,@click.once,:href,:")
  expect shown("<p {name}='$'>", each("", "a"))
    == "page:1: a value can't go in the {name.lower_ascii()} attribute, which holds code"

  other = one_of("x,value,data-x-name,data-v-id,hx-get,data-hx-get,xml:lang,a@b,ng-click")
  expect shown("<p {name}='f()' {other}='$'>", "'") == "<p {name}='f()' {other}='&#39;'>"
}

test "data can't go in an element where escapes don't work" {
  name = one_of("script,style,iframe,noembed,noframes,plaintext,xmp")
  opening = each("", "<svg>", "<math><mi>", "<select>")
  expect shown("{opening}<{name}>$</{name}>", "a")
    == "page:1: a value can't go inside <{name}>, where HTML's escapes don't work"
}

test "a link is checked wherever its parts were written" {
  expect outcome_of([
    ("page", `{% component "link" %}{{ "java" }}{% endcomponent %}`),
    ("link", `{% extends "frame" %}{% block a %}{% slot %}{% endslot %}script{% endblock %}`),
    ("frame", "<a href='\{% block a %}\{% endblock %}\n:f()\n'>"),
  ]).starts_with("frame:3: a value can't make, or be part of, a link that begins with javascript:")
}

test as_browser_reads {
  " \u{1}\n a b"         => "a b"
  "ja\tva\r\nscript:"    => "javascript:"
  "&#32;&#x6a;&Tab;&#97" => "ja"
  "a&colon;&amp;colon;"  => "a:&colon;"
}

// Whether some part of the link is data, and a browser would run the link.
fn runs_data(link: [Scrap]) -> Bool {
  href = attribute_from("<a href", source_of(link)) else return false
  followed = href.replace("\t", "").trim().lower_ascii()
  link.any(((_, is_data)) => is_data)
    and ["javascript:", "vbscript:", "data:"].any(scheme => followed.starts_with(scheme))
}

test "no link of four parts, each from the data or the template, runs any data" {
  set_time_limit(120s)
  parts = ["jAva", "vb", "scriPt", "data", ":", "&#x3a;", " ", "\t", ""]
  for_each_sequence([], scraps_of(parts, parts), 4, link => { expect not runs_data(link) })
}

// Returns the first few links that are rendered though they're harmful, or refused though they
// aren't.
fn misjudged(
  start: [Scrap],
  scraps: [Scrap],
  message: Str,
  is_harmful: fn([Scrap]) -> Bool,
) -> List<Text> {
  var templates = List<Text>()
  for_each_sequence(start, scraps, 4, link => {
    template = "<a href=\"{source_of(link)}\">"
    outcome = shown(template)
    is_right = if may_be_misread(link) {
      outcome.contains("`%25`")
    } else if is_harmful(link) {
      outcome.contains(message)
    } else {
      outcome.starts_with("<a")
    }

    if not is_right and templates.size < 5 { templates.push(template) }
  })

  templates
}

// What a browser makes of a link, up to its query. None of these tests' values needs an escape.
fn address(link: [Scrap]) -> Text {
  text = html.unescape_attribute(link.map(scrap => scrap.0).join(""))
  copy text.trim().replace("\n", "").replace("\\", "/").cut('?').0.cut('#').0
}

// The same link, with an ordinary name for each value that doesn't begin it.
fn with_plain_values(link: [Scrap]) -> List<Scrap> {
  List.filled_by(link.size, i => if i > 0 and link[i].1 { ("x", true) } else { link[i] })
}

// Counts the names in the path that the library takes for a move between folders.
fn move_count(link: [Scrap]) -> Int {
  address(link).split('/').list().count(name => url.remove_dot_segments("/{name}") != "/{name}")
}

test "a link is refused just when a value in its path would move it to another folder" {
  set_time_limit(120s)
  start: Scrap = each(("/a", false), ("../", false), ("..", true), ("/it/", true))
  choices = scraps_of(
    ["/", "\\", "&#47;", ".", "%", "%2E", "a", "\n", " ", "?", "#"],
    ["", ".", "..", "2e"],
  )
  expect misjudged([start], choices, "another folder", link => {
    move_count(link) != move_count(with_plain_values(link))
  }) == []
}

// A link's scheme, which is empty if it has none, and the rest of it.
fn scheme_and_rest(link: [Scrap]) -> (Text, Text) {
  text = address(link).lower_ascii()
  (scheme, some(rest)) = text.cut(':') else return ("", text)
  (copy scheme, copy rest)
}

// A host may be found after two slashes or any more, and after these schemes it needs none.
fn leads_to_end(link: [Scrap]) -> Bool {
  (scheme, rest) = scheme_and_rest(link + [("end.test", false)])
  (rest.starts_with("//") or scheme is "http" | "https" | "ftp" | "ws" | "wss")
    and rest.trim_chars("/").cut('/').0.ends_with("end.test")
}

// Whether what follows the link is its host, but would be in its path if one value were longer.
fn makes_path_a_host(link: [Scrap]) -> Bool {
  if not leads_to_end(link) { return false }
  for index, (_, is_data) in link {
    (before, after) = (link[..=index], link[index + 1..])

    // In `{{ scheme }}//a.test`, it's the template that begins a host.
    if scheme_and_rest(before).1.is_empty() and address(after).starts_with("//") { continue }
    if is_data and not leads_to_end(before + [("x", true)] + after) { return true }
  }

  false
}

test "a link is refused just when a value would make its path into a host" {
  set_time_limit(120s)
  (scheme, is_data) = each(
    ("", false),
    ("", true),
    ("HTTPS:", false),
    ("HTTPS:", true),
    ("mailto:", true),
    ("http:", false),
    ("ftp:", false),
    ("ws:", false),
    ("wss:", false),
    ("File:", false),
    ("my-app+2.x:", false),
  )
  start = scheme + each("", "/", "//", "/a/", "//a.test/")
  scraps = scraps_of(["/", "\\", "&#47;", "\n"], [""])
  expect misjudged([(start, is_data)], scraps, "another site", link => makes_path_a_host(link))
    == []
}

const longer_host = "a value can't lengthen a link's host or port, so write the `/` in the template"

test "a path can't lengthen a host" {
  template = each(
    `<a href="https://a.test$">`,
    `<a href="{{ 'https://a.test' }}$">`,
    `<a href="https://a.test:80$.html">`,
  )
  expect shown(template, each(".b.test", "/about")) == "page:1: {longer_host}"
}

test "data can fill in a host that the template leaves open" {
  link = each("cdn$.a.test/", "a.$/", "$/v$", "a.test:$/", "ann$@localhost/", "[::1$.0.0.1]/")
  template = "<a href='https://{link}'>"
  expect shown(template, "2") == template.replace("$", "2")
  expect shown(`<a href="https://a.test$">`, "") == `<a href="https://a.test">`
}

type Section = host | port | other

// Finds where a scrap begins, by putting a marker before it.
fn section_at(link: [Scrap], index: Size) -> Section {
  marked = address(link[..index] + [("*", false)] + link[index..])
  (_, some(rest)) = marked.cut_text("//") else return :other
  (before, after) = rest.trim_chars("/").cut('/').0.cut_last('@')
  (host, port) = (after else before).cut(':')
  if host.has('*') { :host } else if (port else "").has('*') { :port } else { :other }
}

fn lengthens_host(link: [Scrap]) -> Bool {
  var has_later_dot = false
  for index, (text, is_data) in reverse link {
    section = section_at(link, index)
    if section is :other { continue }
    if not is_data and address([link[index]]) == "." and section is :host { has_later_dot = true }
    follows_name = address(link[..index]).char_list().last() is some('a'..='z' | '0'..='9' | 'é')
    if is_data and text != "" and follows_name and not has_later_dot { return true }
  }

  false
}

test "a link is refused just when a value would lengthen its host" {
  set_time_limit(120s)
  start: Scrap = each(
    ("HTTPS://a.test", false),
    ("https://a.test", true),
    ("\\\\a", false),
    ("ftp:///a.", false),
    ("/a", false),
    ("mailto:a@b", false),
  )
  choices = scraps_of(["1", "é", ".", "&period;", "-", ":", "@", "/a", "?", "\n"], ["", "b", ".b"])
  expect misjudged([start], choices, longer_host, link => lengthens_host(link)) == []
}

test "a host is found after each scheme as a browser may find it" {
  with_host = each("https:a", "http:/a", "wss://a", "app://a", "file://a", " //a")
  expect shown("<a href='{with_host}$#.'>", "b") == "page:1: {longer_host}"

  without = each("a", "tel:1", "app:a", "app:/a", "app:///a", "file:///a", "//a#a", "//a\\a")
  expect shown("<a href='{without}$'>", "b") == "<a href='{without}b'>"
}

test "a value can't lengthen the host of any address in a ping" {
  before = each("", "/log ", "https://b.test\n", "/a /b&#32;")
  after = each("", " log.php", "\n/log")
  expect shown("<a ping='{before}https://a.test${after}'>", ".b.test").ends_with(longer_host)

  template = "<a ping='{before}//cdn$.a.test/$ \{\{ \"\" }}{after}'>"
  expect shown(template, "2") == template.replace("$", "2").replace(`{{ "" }}`, "")
}

// What a server reads from a link. It keeps a `%` that begins no escape.
fn decoded(link: [Scrap]) -> List<u8> {
  text = html.unescape_attribute(link.map(scrap => scrap.0).join("")).replace("\n", "")
  url.parse_query_bytes("q={text}", :ampersand)[0].value
}

// Whether a server would misread some text in the place of a value that is part of the link.
fn may_be_misread(link: [Scrap]) -> Bool {
  for index in 1..link.size {
    before = link[..index]
    if link[index].1 and decoded(before + [("cafe", true)]) != concat([decoded(before), "cafe"]) {
      return true
    }
  }

  false
}

test "every kind of link refuses a value just where a server could misread it" {
  set_time_limit(120s)

  // A browser ignores a line break in an address, unless it's in a list of them.
  (opening, gap) = each(
    (`<a href="`, "\n"),
    (`<embed src="/?`, "\n"),
    (`<meta http-equiv=refresh content="0;url=`, "\n"),
    (`<a ping="/a% `, ""),
    (`<img srcset="/a% 1x,`, ""),
  )
  starts: List<Scrap> = [("/?q=", false), ("/?q=%", true), ("/?q=%2", true)]
  start = starts[each(0..if opening.starts_with("<embed") { 1 } else { 3 })]
  choices = scraps_of(["%", "&percnt;", "2", "F", "&#97;", "g", gap], ["", "cafe"])
  for_each_sequence([start], choices, 4, link => {
    template = "{opening}{source_of(link)}\">"
    outcome = shown(template)
    is_right = if may_be_misread(link) {
      outcome.contains("`%25`")
    } else {
      outcome.starts_with(opening)
    }

    expect (template, is_right) == (template, true)
  })
}

// The page's text and where each piece of it came from, or the message.
fn explained(template: Str, value: Str) -> Text {
  page = page_with(template, value) catch Problem(problem) { return problem.text() }
  explain(page, :everything)
}

test "only the first value of an address begins it, even if that is blank" {
  template = """
    <a href="\u{c}\{\{ u }}">1</a>
    <a href="\{\{ blank }}\{\{ u }}" ping="\{\{ blank }}\{\{ u }} \{\{ u }}">2</a>
    <img srcset="\{\{ u }}\{\{ u }} 1x,\{\{ u }} 2x">
    <meta http-equiv="refresh" content="0;url= \{\{ blank }}\{\{ u }}">
    <a href="\{\{ odd }}">3</a>
    """
  expect outcome_of([("page", template)], `{"u": " /a b", "blank": " ", "odd": "\f/a"}`) == """
    <a href="\u{c}/a%20b">1</a>
    <a href="%20%2Fa%20b" ping="%20%2Fa%20b /a%20b">2</a>
    <img srcset="/a%20b%20%2Fa%20b 1x,/a%20b 2x">
    <meta http-equiv="refresh" content="0;url= %20%2Fa%20b">
    <a href="%0C/a">3</a>
    """
}

test "a space that is a character reference begins a lone link, but no other address" {
  expect shown(`<a href="&#32;$">`, "/a") == `<a href="&#32;%2Fa">`

  opening = each(`<a ping="`, `<img srcset="`, `<meta http-equiv=refresh content="0;url=`)
  expect shown(opening + `&#32;$">`, "/a") == opening + `&#32;/a">`
}

test "whitespace around a value that begins a link changes nothing" {
  opening = each(
    `<a href="`,
    `<img src=" `,
    `<img srcset="`,
    `<img srcset="/a 1x, `,
    `<a ping="/a `,
    `<meta http-equiv=refresh content="0;url=`,
  )
  pads = ["", " ", "\t", "\n", "\r", " \r\n\t "]
  for rest in ["", "/b", "//b", ":b", " 2x", `{{ " b" }}`] {
    template = "{opening}${rest}\">"
    for value in [
      "", "/", "/a b", "https://a.test", "data", "javascript:a", "a,b", "a,", "'a", "a%",
    ] {
      wanted = (template, value, explained(template, value))
      for before in pads {
        for after in pads {
          expect (template, value, explained(template, before + value + after)) == wanted
        }
      }
    }
  }
}

test "no other character is dropped, nor whitespace anywhere else" {
  blank = each("\u{c}", "\u{b}", "\u{0}", "\u{a0}")
  encoded = blank.percent_encode()
  expect shown(`<a href="$">`, "{blank} a {blank}") == "<a href=\"{encoded}%20a%20{encoded}\">"
  expect shown(`<a href="{{ "" }}$/$" title="$">$`, " a\t")
    == "<a href=\"%20a%09/%20a%09\" title=\" a\t\"> a\t"
}
