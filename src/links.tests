import html
import json
import ./origin { Problem }
import ./sites { outcome_of, page_of }

fn shown(template: Str, value: Str) -> Text {
  outcome_of([("page", template)], json.object().put("x", value).finish())
}

// Each of these is a tag and an attribute that a browser follows or fetches.
const links = """
  a href,area href,link href,math href,use href,a xlink:href,use XLINK:HREF,form action
  button formaction,input formaction,img src,frame src,video poster,q cite,body background
  img longdesc,html manifest,a ping
  """

// These decide which code the page loads.
const script_links = """
  script src,script href,script xlink:href,base href,embed src,object data,object codebase
  """

fn one_of(names: Str) -> Text {
  list = names.split_in(ascii_set(",\n")).list()
  list[each(0..list.size)]
}

test "every kind of link takes an address, and refuses a script" {
  link = one_of(links)
  template = "<{link}=\"\{\{ x }}\">"
  expect shown(template, "https://a.test/b c") == "<{link}=\"https://a.test/b%20c\">"

  scheme = each("javascript", "VBScript", "data")
  refused =
    "page:1: a value can't make, or be part of, a link that begins with {scheme.lower_ascii()}:"
  expect shown(template, "{scheme}:f()") == refused
  expect shown("<{link}='{scheme}:f(\{\{ x }})'>", "1") == refused
}

test "data can't choose which code is loaded, but can go in its query" {
  link = one_of(script_links)
  tag = link.cut(' ').0
  end = if tag == "script" { "</script>" } else { "" }
  start = each("", "/js/", "https://", "https://a.test")
  expect shown("<{link}=\"{start}\{\{ x }}\">{end}", "a")
    == "page:1: a value can't choose the address in <{tag}>, so it has to follow a `?`"
  expect shown("<{link}=\"/a?v=\{\{ x }}\">{end}", "/") == "<{link}=\"/a?v=%2F\">{end}"
  expect shown("<{link}=\"data:,a?\{\{ x }}\">{end}", "a")
    == "page:1: a value can't make, or be part of, a link that begins with data:"
}

test "data can't go in an attribute that is code, or that sets another" {
  place = one_of(
    "a onclick,svg onload,p style,iframe srcdoc,set attributename,set to\n"
      + "animate from,animate to,animate by,animate values"
  )
  expect shown("<{place}=\"\{\{ x }}\">", "a")
    == "page:1: a value can't go in the {place.cut(' ').1 else ""} attribute, which holds code"
}

test "data can't go in an element where escapes don't work" {
  name = one_of("script,style,iframe,noembed,noframes,plaintext,xmp")
  opening = each("", "<svg>", "<math><mi>", "<select>")
  expect shown("{opening}<{name}>\{\{ x }}</{name}>", "a")
    == "page:1: a value can't go inside <{name}>, where HTML's escapes don't work"
}

test "a link is checked wherever its parts were written" {
  expect outcome_of([
    ("page", `{% component "link" %}{{ "java" }}{% endcomponent %}`),
    ("link", `{% extends "frame" %}{% block a %}{% slot %}{% endslot %}script{% endblock %}`),
    ("frame", "<a href='\{% block a %}\{% endblock %}\n:f()\n'>"),
  ]).starts_with("frame:3: a value can't make, or be part of, a link that begins with javascript:")
}

test as_browser_reads {
  " \u{1}\n a b"         => "a b"
  "ja\tva\r\nscript:"    => "javascript:"
  "&#32;&#x6a;&Tab;&#97" => "ja"
  "a&colon;&amp;colon;"  => "a:&colon;"
}

table Part | text: Str {
  java     | "jAva"
  vb       | "vb"
  script   | "scriPt"
  data     | "data"
  colon    | ":"
  coded    | "&#x3a;"
  space    | " "
  tab      | "\t"
  nothing  | ""
}

// Whether some part of the link is data, and a browser would run the link.
fn runs_data(parts: [(Part, Bool)]) -> Bool {
  written =
    parts.map(((part, is_data)) => if is_data { "\{\{ '{part.text}' }}" } else { copy part.text })
  page = page_of([("page", "<a href=\"{written.join("")}\">")], `{}`) catch Problem(_) {
    return false
  }

  tokens = html.tokens(page.bytes.utf8_lossy())
  [:start(tag)] = tokens else panic("the page is one tag")
  link = (tag.get("href") else "").replace("\t", "").trim().lower_ascii()
  parts.any(((_, is_data)) => is_data)
    and ["javascript:", "vbscript:", "data:"].any(scheme => link.starts_with(scheme))
}

test "no link of four parts, each from the data or the template, runs any data" {
  set_time_limit(120s)
  choices = Part.all.flat_map(part => [(part, true), (part, false)])
  for a in choices {
    for b in choices {
      for c in choices {
        for d in choices { expect not runs_data([a, b, c, d]) }
      }
    }
  }
}
