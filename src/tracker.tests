import html
import ./rendering { shown }

pub fn place_after(markup: Str) -> Place {
  var tracker = Tracker.new()
  tracker.read(markup)
  tracker.place()
}

test place_after {
  ""                                       => :text
  "1 < 2 &amp; "                           => :text
  "<!doctype html><p class='a>b' hidden>"  => :text
  `<p title="it's `                        => :attribute
  "<p\nTITLE = '"                          => :attribute
  `<a href="/" title="`                    => :attribute
  `<A HREF="`                              => :whole_link
  `<img/src=' `                            => :whole_link
  `<a href="/search?a=1&q=`                => :link_part
  `<script src="/app.js?v=`                => :link_part
  `<title><a href="`                       => :text
  `<textarea></title><a href="`            => :text
  `<title>a</TITLE ><a href="`             => :whole_link
  `<svg><title/></svg><a href="`           => :whole_link
  `<svg><title><a href="`                  => :whole_link
  `<svg></svg><svg/><title><a href="`      => :text
  `<script>if (a<b) x = "<a href='"</script>` => :text
  `<script><!--<script></script></script>` => :text
  `<script><!--><script></script>`         => :text
  `<!-- <a href=" -->`                     => :text
  `<p a=b"c d=e/><a href="`                => :whole_link
  `<a b=c href="`                          => :whole_link
  `</><![CDATA[><a href="`                 => :whole_link
  `<svg><![CDATA[<p a="]]><a href="`       => :whole_link
  `<video poster="`                        => :whole_link
  "<!-->"                                  => :text
  "<!-- a --!>"                            => :text
  "</!-- a >"                              => :text
}

test "a value is refused where no escape would make it safe" {
  expect place_after(each("<", "</", "<h", "<p ", "<p a", "<p a ", "<p a='b'")) fails :in_tag
  expect place_after(each("<title><", "<title></", "<title></Title")) fails :in_tag
  expect place_after(each("<p id=", "<p id=a")) fails :in_unquoted_attribute("id")
  expect place_after(each("<!", "<?x ", "<!-- > ", "<!--!>", "<svg><![CDATA[>")) fails :in_comment
  expect place_after(each("&", "R&D", "<p id='&#")) fails :in_reference
}

test "a value is refused in an element that holds code" {
  expect place_after("<style></script>") fails :in_code_element("style")
  expect place_after("<plaintext></plaintext>") fails :in_code_element("plaintext")
  expect place_after(
    each("<script>", "<script/></scripts>", "<script><!--<script></script>")
  ) fails :in_code_element("script")
}

test "data can't go in an element where escapes don't work" {
  name = each("script", "style", "iframe", "noembed", "noframes", "plaintext", "xmp")
  opening = each("", "<svg>", "<math><mi>", "<select>")
  expect shown("{opening}<{name}>$</{name}>", "a")
    == "page:1: a value can't go inside <{name}>, where HTML's escapes don't work"
}

table HtmlBit | text: Str {
  open        | "<"
  close       | ">"
  slash       | "/"
  space       | " "
  equals      | "="
  double      | "\""
  single      | "'"
  dash        | "-"
  bang        | "!"
  word        | "x"
  tag         | "<p "
  attribute   | "<p id=\""
  comment     | "<!--"
  comment_end | "-->"
  script      | "<script>"
  script_end  | "</script"
  style       | "<style>"
  style_end   | "</style>"
  title       | "<title>"
  title_end   | "</title"
}

// Says where the library's tokenizer finds a marker that follows the markup.
fn place_by_library(markup: Str) -> Place? {
  var element = ""
  for token in html.tokens("{markup}@\"'>") {
    match token {
      :start(tag) => {
        if tag.attributes.any(((_, value)) => value.contains("@")) { return :attribute }
        element = tag.name
      }
      :end(_) => element = ""
      :text(text) => if text.contains("@") and element is not "script" | "style" { return :text }
      :comment(_) => {}
    }
  }

  none
}

test "the tracker agrees with the library's tokenizer" (bits: List<HtmlBit>) {
  var markup = ""
  for bit in bits {
    markup.add(bit.text)
    place = place_after(markup) catch refusal {
      if refusal is :in_comment | :in_code_element(_) { expect place_by_library(markup) is none }
      continue
    }

    // The library drops a repeated attribute, and those of an end tag.
    found = place_by_library(markup)
    expect found == place or (found is none and place is :attribute)
  }
}
