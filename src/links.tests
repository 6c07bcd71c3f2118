// Where a link that holds a value may lead: its scheme, its host and its folder.
import html
import url
import server/scenarios
import ./addresses { may_be_misread }
import ./main { failure, run_page, with_site }
import ./rendering { outcome_of, shown }
import ./scraps { Scrap, attribute_from, for_each_sequence, scraps_of, source_of }
import ./tracker { Tracker }

// Writes the values in place of each `$` in a link, and returns the attribute's value.
pub fn link_from(pattern: Str, values: [Str]) -> Text {
  var tracker = Tracker.new(), link = List<u8>()
  tracker.read(`<a href="`)
  for index, markup in pattern.split('$').list() {
    if index > 0 { link.append(tracker.read_value(values[index - 1]).1) }
    tracker.read(markup)
    link.extend(markup)
  }

  tracker.read(`">`)
  link.utf8_lossy()
}

test link_from {
  "$", ["HTTPS://a.test/?b=1&c=2"]            => "HTTPS://a.test/?b=1&amp;c=2"
  "$", ["mailto:ann@a.test"]                  => "mailto:ann@a.test"
  "$", ["../notes/10:30"]                     => "../notes/10:30"
  "$", ["\u{c}javascript:x"]                  => "%0Cjavascript:x"
  "$", ["java\tscript:x"]                     => "java%09script:x"
  "$", ["javascript&colon;x"]                 => "javascript&amp;colon;x"
  "$/$?q=$", ["https://a.test", "a/b", "c&d"] => "https://a.test/a%2Fb?q=c%26d"
  "$$", ["", "javascript:x"]                  => "javascript%3Ax"
  "$://a.test", ["https"]                     => "https://a.test"
  "sms:$", ["+1"]                             => "sms:%2B1"
  "javascript:print()", []                    => "javascript:print()"
}

test as_browser_reads {
  " \u{1}\n a b"         => "a b"
  "ja\tva\r\nscript:"    => "javascript:"
  "&#32;&#x6a;&Tab;&#97" => "ja"
  "a&colon;&amp;colon;"  => "a:&colon;"
}

// Returns the first few links that are rendered though they're harmful, or refused though they
// aren't.
fn misjudged(
  start: [Scrap],
  scraps: [Scrap],
  message: Str,
  is_harmful: fn([Scrap]) -> Bool,
) -> List<Text> {
  var templates = List<Text>()
  for_each_sequence(start, scraps, 4, link => {
    template = "<a href=\"{source_of(link)}\">"
    outcome = shown(template)
    is_right = if may_be_misread(link) {
      outcome.contains("`%25`")
    } else if is_harmful(link) {
      outcome.contains(message)
    } else {
      outcome.starts_with("<a")
    }

    if not is_right and templates.size < 5 { templates.push(template) }
  })

  templates
}

// What a browser makes of a link, up to its query. None of these tests' values needs an escape.
fn address(link: [Scrap]) -> Text {
  text = html.unescape_attribute(link.map(scrap => scrap.0).join(""))
  copy text.trim().replace("\n", "").replace("\\", "/").cut('?').0.cut('#').0
}

// The tests from here are about a link that becomes a script.

test "a value can't make a link into a script, even with the template's help" {
  expect link_from(each("$", " $", "\n$"), ["JavaScript:x"]) fails :unsafe_scheme("javascript")
  expect link_from("$", [" javascript:x"]) fails :unsafe_scheme("javascript")
  expect link_from(each("$:x", "$&colon;x", "$\t&#58;x"), ["javascript"]) fails :unsafe_scheme(
    "javascript"
  )
  expect link_from("$$:x", ["java", "script"]) fails :unsafe_scheme("javascript")
  expect link_from("java$:x", ["script"]) fails :unsafe_scheme("javascript")
  expect link_from("$ javascript:f('$')", ["", "x"]) fails :unsafe_scheme("javascript")
  expect link_from("javascript:f('$')", ["x"]) fails :unsafe_scheme("javascript")
  expect link_from("$", ["data:text/html,x"]) fails :unsafe_scheme("data")
  expect link_from("$", ["file:///x"]) fails :unsafe_scheme("file")
}

test "a script is refused as a link, even after a space" with scenarios {
  with_site(() => {
    expect run_page(
      "<h1>Links</h1>\n<a href=\"\{\{ u }}\">Go</a>\n",
      `{"u": " javascript:alert(1)"}`,
    )
      == failure(
        1,
        "a.html:2: a value can't make, or be part of, a link that begins with javascript:",
      )
  })
}

test "a link is checked wherever its parts were written" {
  expect outcome_of([
    ("page", `{% component "link" %}{{ "java" }}{% endcomponent %}`),
    ("link", `{% extends "frame" %}{% block a %}{% slot %}{% endslot %}script{% endblock %}`),
    ("frame", "<a href='\{% block a %}\{% endblock %}\n:f()\n'>"),
  ]).starts_with("frame:3: a value can't make, or be part of, a link that begins with javascript:")
}

// Whether some part of the link is data, and a browser would run the link.
fn runs_data(link: [Scrap]) -> Bool {
  href = attribute_from("<a href", source_of(link)) else return false
  followed = href.replace("\t", "").trim().lower_ascii()
  link.any(((_, is_data)) => is_data)
    and ["javascript:", "vbscript:", "data:"].any(scheme => followed.starts_with(scheme))
}

test "no link of up to four parts, each from the data or the template, runs any data" {
  set_time_limit(120s)
  parts = ["jAva", "vb", "scriPt", "data", ":", "&#x3a;", " ", "\t", ""]
  for_each_sequence([], scraps_of(parts, parts), 4, link => { expect not runs_data(link) })
}

// The tests from here are about a path that becomes a host.

pub const another_site = "a value that is empty or ends in / makes this link lead to another site"

test "an empty value can't make a path into a host" {
  expect link_from("/$/$", ["", "a.test"]) fails :leaves_site("//a.test")
}

test "a path can't become a host after a base or a scheme, or before a backslash" {
  expect link_from("$/$/$", ["", "", "a.test"]) fails :leaves_site("//a.test")
  expect link_from("$/$", ["/", "a.test"]) fails :leaves_site("//a.test")
  expect link_from("https://$/$", ["", "a.test"]) fails :leaves_site("https:///a.test")
  expect link_from("/$\\$", ["", "a.test"]) fails :leaves_site("/\\a.test")
}

test "an empty value can't make a path into a host, whatever the scheme" with scenarios {
  (start, link) =
    each(("ftp://", "ftp:///evil.test"), ("file:/", "file://evil.test"), ("ftp:", "ftp:/evil.test"))
  template = "<h1>Files</h1>\n<a href=\"{start}\{\{ host }}/\{\{ file }}\">Get it</a>\n"
  with_site(() => {
    expect run_page(template, `{"host": "", "file": "evil.test"}`)
      == failure(1, "a.html:2: {another_site}: {link}")
  })
}

// A link's scheme, which is empty if it has none, and the rest of it.
fn scheme_and_rest(link: [Scrap]) -> (Text, Text) {
  text = address(link).lower_ascii()
  (scheme, some(rest)) = text.cut(':') else return ("", text)
  (copy scheme, copy rest)
}

// A host may be found after two slashes or any more, and after these schemes it needs none.
fn leads_to_end(link: [Scrap]) -> Bool {
  (scheme, rest) = scheme_and_rest(link + [("end.test", false)])
  (rest.starts_with("//") or scheme is "http" | "https" | "ftp" | "ws" | "wss")
    and rest.trim_chars("/").cut('/').0.ends_with("end.test")
}

// Whether what follows the link is its host, but would be in its path if one value were longer.
fn makes_path_a_host(link: [Scrap]) -> Bool {
  if not leads_to_end(link) { return false }
  for index, (_, is_data) in link {
    (before, after) = (link[..=index], link[index + 1..])

    // In `{{ scheme }}//a.test`, it's the template that begins a host.
    if scheme_and_rest(before).1.is_empty() and address(after).starts_with("//") { continue }
    if is_data and not leads_to_end(before + [("x", true)] + after) { return true }
  }

  false
}

test "a link is refused just when a value would make its path into a host" {
  set_time_limit(120s)
  (scheme, is_data) = each(
    ("", false),
    ("", true),
    ("HTTPS:", false),
    ("HTTPS:", true),
    ("mailto:", true),
    ("http:", false),
    ("ftp:", false),
    ("ws:", false),
    ("wss:", false),
    ("File:", false),
    ("my-app+2.x:", false),
  )
  start = scheme + each("", "/", "//", "/a/", "//a.test/")
  scraps = scraps_of(["/", "\\", "&#47;", "\n"], [""])
  expect misjudged([(start, is_data)], scraps, "another site", link => makes_path_a_host(link))
    == []
}

// The tests from here are about a host that becomes longer.

pub const longer_host =
  "a value can't lengthen a link's host or port, so write the `/` in the template"

test "a path can't lengthen a host" {
  template = each(
    `<a href="https://a.test$">`,
    `<a href="{{ 'https://a.test' }}$">`,
    `<a href="https://a.test:80$.html">`,
  )
  expect shown(template, each(".b.test", "/about")) == "page:1: {longer_host}"
}

test "data can fill in a host that the template leaves open" {
  link = each("cdn$.a.test/", "a.$/", "$/v$", "a.test:$/", "ann$@localhost/", "[::1$.0.0.1]/")
  template = "<a href='https://{link}'>"
  expect shown(template, "2") == template.replace("$", "2")
  expect shown(`<a href="https://a.test$">`, "") == `<a href="https://a.test">`
}

test "a host is found after each scheme as a browser may find it" {
  with_host = each("https:a", "http:/a", "wss://a", "app://a", "file://a", " //a")
  expect shown("<a href='{with_host}$#.'>", "b") == "page:1: {longer_host}"

  without = each("a", "tel:1", "app:a", "app:/a", "app:///a", "file:///a", "//a#a", "//a\\a")
  expect shown("<a href='{without}$'>", "b") == "<a href='{without}b'>"
}

type Section = host | port | other

// Finds where a scrap begins, by putting a marker before it.
fn section_at(link: [Scrap], index: Size) -> Section {
  marked = address(link[..index] + [("*", false)] + link[index..])
  (_, some(rest)) = marked.cut_text("//") else return :other
  (before, after) = rest.trim_chars("/").cut('/').0.cut_last('@')
  (host, port) = (after else before).cut(':')
  if host.has('*') { :host } else if (port else "").has('*') { :port } else { :other }
}

fn lengthens_host(link: [Scrap]) -> Bool {
  var has_later_dot = false
  for index, (text, is_data) in reverse link {
    section = section_at(link, index)
    if section is :other { continue }
    if not is_data and address([link[index]]) == "." and section is :host { has_later_dot = true }
    follows_name = address(link[..index]).char_list().last() is some('a'..='z' | '0'..='9' | 'é')
    if is_data and text != "" and follows_name and not has_later_dot { return true }
  }

  false
}

test "a link is refused just when a value would lengthen its host" {
  set_time_limit(120s)
  start: Scrap = each(
    ("HTTPS://a.test", false),
    ("https://a.test", true),
    ("\\\\a", false),
    ("ftp:///a.", false),
    ("/a", false),
    ("mailto:a@b", false),
  )
  choices = scraps_of(["1", "é", ".", "&period;", "-", ":", "@", "/a", "?", "\n"], ["", "b", ".b"])
  expect misjudged([start], choices, longer_host, link => lengthens_host(link)) == []
}

// The tests from here are about a path that leaves its folder.

test "a value in a path can't climb out of its folder" {
  expect link_from("/users/$/edit", [each(".", "..")]) fails :leaves_folder
  expect link_from("$/$/edit", ["/it's", ".."]) fails :leaves_folder
  expect link_from("/users/$/edit", ["../.."]) == "/users/..%2F../edit"
  expect link_from("$/a?up=/$", ["..", ".."]) == "../a?up=/.."
}

test "a value can't climb out of its folder with the help of the template or another value" {
  expect link_from("/files/$.$/edit", ["", each(".", "")]) fails :leaves_folder
  expect link_from("/compare/$..$", ["", ""]) fails :leaves_folder
  expect link_from("/users/.$/edit", ["."]) fails :leaves_folder
  expect link_from("/users/%$/edit", ["2e"]) fails :in_percent_escape
  expect link_from("/users/%2e$/edit", ["."]) fails :leaves_folder
  expect link_from(each("/users/\n$", "/users&#47;$", "/users\\$", "https:$"), [
    "..",
  ]) fails :leaves_folder
}

// The same link, with an ordinary name for each value that doesn't begin it.
fn with_plain_values(link: [Scrap]) -> List<Scrap> {
  List.filled_by(link.size, i => if i > 0 and link[i].1 { ("x", true) } else { link[i] })
}

// Counts the names in the path that the library takes for a move between folders.
fn move_count(link: [Scrap]) -> Int {
  address(link).split('/').list().count(name => url.remove_dot_segments("/{name}") != "/{name}")
}

test "a link is refused just when a value in its path would move it to another folder" {
  set_time_limit(120s)
  start: Scrap = each(("/a", false), ("../", false), ("..", true), ("/it/", true))
  choices = scraps_of(
    ["/", "\\", "&#47;", ".", "%", "%2E", "a", "\n", " ", "?", "#"],
    ["", ".", "..", "2e"],
  )
  expect misjudged([start], choices, "another folder", link => {
    move_count(link) != move_count(with_plain_values(link))
  }) == []
}
