import html

fn place_after(markup: Str) -> Place {
  var tracker = Tracker.new()
  tracker.read(markup)
  tracker.place()
}

test place_after {
  ""                                       => :text
  "1 < 2 &amp; "                           => :text
  "<!doctype html><p class='a>b' hidden>"  => :text
  `<p title="it's `                        => :attribute
  "<p\nTITLE = '"                          => :attribute
  `<a href="/" title="`                    => :attribute
  `<A HREF="`                              => :whole_link
  `<img/src=' `                            => :whole_link
  `<a href="/search?a=1&q=`                => :link_part
  `<script src="/app.js?v=`                => :link_part
  `<title><a href="`                       => :text
  `<textarea></title><a href="`            => :text
  `<title>a</TITLE ><a href="`             => :whole_link
  `<svg><title/></svg><a href="`           => :whole_link
  `<svg><title><a href="`                  => :whole_link
  `<svg></svg><svg/><title><a href="`      => :text
  `<script>if (a<b) x = "<a href='"</script>` => :text
  `<script><!--<script></script></script>` => :text
  `<script><!--><script></script>`         => :text
  `<!-- <a href=" -->`                     => :text
  `<p a=b"c d=e/><a href="`                => :whole_link
  `<a b=c href="`                          => :whole_link
  `</><![CDATA[><a href="`                 => :whole_link
  `<svg><![CDATA[<p a="]]><a href="`       => :whole_link
  `<video poster="`                        => :whole_link
  "<!-->"                                  => :text
  "<!-- a --!>"                            => :text
  "</!-- a >"                              => :text
}

test "a value is refused where no escape would make it safe" {
  expect place_after(each("<", "</", "<h", "<p ", "<p a", "<p a ", "<p a='b'")) fails :in_tag
  expect place_after(each("<title><", "<title></", "<title></Title")) fails :in_tag
  expect place_after(each("<p id=", "<p id=a")) fails :in_unquoted_attribute("id")
  expect place_after(each("<!", "<?x ", "<!-- > ", "<!--!>", "<svg><![CDATA[>")) fails :in_comment
  expect place_after(each("&", "R&D", "<p id='&#")) fails :in_reference
}

test "a value is refused in code" {
  expect place_after(`<p onClick="`) fails :in_code_attribute("onclick")
  expect place_after(`<p style="`) fails :in_code_attribute("style")
  expect place_after(`<iframe srcdoc="`) fails :in_code_attribute("srcdoc")
  expect place_after(`<svg><set to="`) fails :in_code_attribute("to")
  expect place_after(each(`<script src="`, `<script src="/js/`)) fails :chooses_script("script")
  expect place_after(`<object data="`) fails :chooses_script("object")
  expect place_after("<style></script>") fails :in_code_element("style")
  expect place_after("<plaintext></plaintext>") fails :in_code_element("plaintext")
  expect place_after(
    each("<script>", "<script/></scripts>", "<script><!--<script></script>")
  ) fails :in_code_element("script")
}

table HtmlBit | text: Str {
  open        | "<"
  close       | ">"
  slash       | "/"
  space       | " "
  equals      | "="
  double      | "\""
  single      | "'"
  dash        | "-"
  bang        | "!"
  word        | "x"
  tag         | "<p "
  attribute   | "<p id=\""
  comment     | "<!--"
  comment_end | "-->"
  script      | "<script>"
  script_end  | "</script"
  style       | "<style>"
  style_end   | "</style>"
  title       | "<title>"
  title_end   | "</title"
}

// Says where the library's tokenizer finds a marker that follows the markup.
fn place_by_library(markup: Str) -> Place? {
  var element = ""
  for token in html.tokens("{markup}@\"'>") {
    match token {
      :start(tag) => {
        if tag.attributes.any(((_, value)) => value.contains("@")) { return :attribute }
        element = tag.name
      }
      :end(_) => element = ""
      :text(text) => if text.contains("@") and element is not "script" | "style" { return :text }
      :comment(_) => {}
    }
  }

  none
}

test "the tracker agrees with the library's tokenizer" (bits: List<HtmlBit>) {
  var markup = ""
  for bit in bits {
    markup.add(bit.text)
    place = place_after(markup) catch refusal {
      if refusal is :in_comment | :in_code_element(_) { expect place_by_library(markup) is none }
      continue
    }

    // The library drops a repeated attribute, and those of an end tag.
    found = place_by_library(markup)
    expect found == place or (found is none and place is :attribute)
  }
}

// Writes the values in place of each `$` in a link, and returns the attribute's value.
fn link_from(pattern: Str, values: [Str]) -> Text {
  var tracker = Tracker.new(), link = List<u8>()
  tracker.read(`<a href="`)
  for index, markup in pattern.split('$').list() {
    if index > 0 { link.append(tracker.read_value(values[index - 1]).1) }
    tracker.read(markup)
    link.extend(markup)
  }

  tracker.read(`">`)
  link.utf8_lossy()
}

test link_from {
  "$", ["HTTPS://a.test/?b=1&c=2"]            => "HTTPS://a.test/?b=1&amp;c=2"
  "$", ["mailto:ann@a.test"]                  => "mailto:ann@a.test"
  "$", ["../notes/10:30"]                     => "../notes/10:30"
  "$", ["\u{c}javascript:x"]                  => "%0Cjavascript:x"
  "$", ["java\tscript:x"]                     => "java%09script:x"
  "$", ["javascript&colon;x"]                 => "javascript&amp;colon;x"
  "$/$?q=$", ["https://a.test", "a/b", "c&d"] => "https://a.test/a%2Fb?q=c%26d"
  "$$", ["", "javascript:x"]                  => "javascript%3Ax"
  "$://a.test", ["https"]                     => "https://a.test"
  "sms:$", ["+1"]                             => "sms:%2B1"
  "javascript:print()", []                    => "javascript:print()"
}

test "a value can't make a link into a script, even with the template's help" {
  expect link_from(each("$", " $", "\n$"), ["JavaScript:x"]) fails :unsafe_scheme("javascript")
  expect link_from("$", [" javascript:x"]) fails :unsafe_scheme("javascript")
  expect link_from(each("$:x", "$&colon;x", "$\t&#58;x"), ["javascript"]) fails :unsafe_scheme(
    "javascript"
  )
  expect link_from("$$:x", ["java", "script"]) fails :unsafe_scheme("javascript")
  expect link_from("java$:x", ["script"]) fails :unsafe_scheme("javascript")
  expect link_from("$ javascript:f('$')", ["", "x"]) fails :unsafe_scheme("javascript")
  expect link_from("javascript:f('$')", ["x"]) fails :unsafe_scheme("javascript")
  expect link_from("$", ["data:text/html,x"]) fails :unsafe_scheme("data")
  expect link_from("$", ["file:///x"]) fails :unsafe_scheme("file")
}

test "an empty value can't make a path into a host" {
  expect link_from("/$/$", ["", "a.test"]) fails :leaves_site("//a.test")
}

test "nor can it after a base or a scheme, or before a backslash" {
  expect link_from("$/$/$", ["", "", "a.test"]) fails :leaves_site("//a.test")
  expect link_from("$/$", ["/", "a.test"]) fails :leaves_site("//a.test")
  expect link_from("https://$/$", ["", "a.test"]) fails :leaves_site("https:///a.test")
  expect link_from("/$\\$", ["", "a.test"]) fails :leaves_site("/\\a.test")
}

test "a value in a path can't climb out of its folder" {
  expect link_from("/users/$/edit", [each(".", "..")]) fails :leaves_folder
  expect link_from("$/$/edit", ["/it's", ".."]) fails :leaves_folder
  expect link_from("/users/$/edit", ["../.."]) == "/users/..%2F../edit"
  expect link_from("$/a?up=/$", ["..", ".."]) == "../a?up=/.."
}

test "nor can it with the help of the template or another value" {
  expect link_from("/files/$.$/edit", ["", each(".", "")]) fails :leaves_folder
  expect link_from("/compare/$..$", ["", ""]) fails :leaves_folder
  expect link_from("/users/.$/edit", ["."]) fails :leaves_folder
  expect link_from("/users/%$/edit", ["2e"]) fails :in_percent_escape
  expect link_from("/users/%2e$/edit", ["."]) fails :leaves_folder
  expect link_from(each("/users/\n$", "/users&#47;$", "/users\\$", "https:$"), [
    "..",
  ]) fails :leaves_folder
}

test "a value can follow a % that is written out, or that isn't in its link" {
  expect link_from("/find?like=%25$%25", ["cafe"]) == "/find?like=%25cafe%25"

  var tracker = Tracker.new()
  tracker.read(each("100%", `<a href="%" title="%2`, "<a ping='%\n", `<a href="%" src="`))
  expect tracker.read_value("") succeeds
  expect tracker.read_value("cafe").1 == "cafe".bytes
}
