// Which attributes hold links, and which hold code.
import ./rendering { shown }
import ./tracker { place_after }

// Each of these is a tag and an attribute that a browser follows or fetches.
const links = """
  a href,area href,link href,math href,use href,a xlink:href,use XLINK:HREF,form action
  button formaction,input formaction,img src,frame src,video poster,q cite,body background
  img longdesc,html manifest,a ping
  """

// These decide which code the page loads.
const script_links = """
  script src,script href,script xlink:href,base href,embed src,object data,object codebase
  """

fn one_of(names: Str) -> Text {
  list = names.split_in(ascii_set(",\n")).list()
  list[each(0..list.size)]
}

test "every kind of link takes an address, and refuses a script" {
  link = one_of(links)
  template = "<{link}=\"$\">"
  expect shown(template, "https://a.test/b c") == "<{link}=\"https://a.test/b%20c\">"

  scheme = each("javascript", "VBScript", "data")
  refused =
    "page:1: a value can't make, or be part of, a link that begins with {scheme.lower_ascii()}:"
  expect shown(template, "{scheme}:f()") == refused
  expect shown("<{link}='{scheme}:f($)'>", "1") == refused
}

test "an attribute's tag and name say whether it's a link" {
  template = """
    <video poster="$" title="$" data-src="$"></video>
    <script src="/app.js?v=$"></script>
    <p data="$" content="0;url=$" http-equiv="refresh"></p>
    <svg><title>$</title><use xlink:href="#$"/></svg>
    <noscript><img src="/pixel?id=$"></noscript>
    """
  expect shown(template, "a/b & c") == """
    <video poster="a/b%20&amp;%20c" title="a/b &amp; c" data-src="a/b &amp; c"></video>
    <script src="/app.js?v=a%2Fb%20%26%20c"></script>
    <p data="a/b &amp; c" content="0;url=a/b &amp; c" http-equiv="refresh"></p>
    <svg><title>a/b &amp; c</title><use xlink:href="#a%2Fb%20%26%20c"/></svg>
    <noscript><img src="/pixel?id=a%2Fb%20%26%20c"></noscript>
    """
}

test "data may be the whole address of a <link> or an <iframe>" {
  template = each(`<link rel=stylesheet href="$">`, `<iframe src="$"></iframe>`)
  expect shown(template, "https://b.test/a") == template.replace("$", "https://b.test/a")
}

test "data can't choose which code is loaded, but can go in its query" {
  link = one_of(script_links)
  tag = link.cut(' ').0
  end = if tag == "script" { "</script>" } else { "" }
  start = each("", "/js/", "https://", "https://a.test")
  expect shown("<{link}=\"{start}$\">{end}", "a")
    == "page:1: a value can't choose the address in <{tag}>, so it has to follow a `?`"
  expect shown("<{link}=\"/a?v=$\">{end}", "/") == "<{link}=\"/a?v=%2F\">{end}"
  expect shown("<{link}=\"data:,a?$\">{end}", "a")
    == "page:1: a value can't make, or be part of, a link that begins with data:"
}

test "one script's query doesn't count for the next" {
  template = "<script src=\"/app.js?v=$\"></script>\n<script src=\"/js/$\"></script>"
  expect shown(template, "menu.js")
    == "page:2: a value can't choose the address in <script>, so it has to follow a `?`"
}

test "the refusal names the attribute that holds code, or the tag that loads it" {
  expect place_after(`<p onClick="`) fails :in_code_attribute("onclick")
  expect place_after(`<p style="`) fails :in_code_attribute("style")
  expect place_after(`<iframe srcdoc="`) fails :in_code_attribute("srcdoc")
  expect place_after(`<svg><set to="`) fails :in_code_attribute("to")
  expect place_after(each(`<script src="`, `<script src="/js/`)) fails :chooses_script("script")
  expect place_after(`<object data="`) fails :chooses_script("object")
}

test "data can't go in an attribute that is code, or that sets another" {
  place = one_of(
    "a onclick,svg onload,p style,iframe srcdoc,set attributename,set to\n"
      + "animate from,animate to,animate by,animate values"
  )
  expect shown("<{place}=\"$\">", "a")
    == "page:1: a value can't go in the {place.cut(' ').1 else ""} attribute, which holds code"
}

test "data can't run as a framework's code" {
  expect shown(`<div x-data="{n: '$'}"></div>`, "'+alert(1)+'")
    == "page:1: a value can't go in the x-data attribute, which holds code"
}

test "an attribute is a framework's just when its name begins as one does" {
  name = one_of("x-init,X-On:click,v-if,V-,hx-on,hx-on::load,DATA-HX-ON-click,@click.once,:href,:")
  expect shown("<p {name}='$'>", each("", "a"))
    == "page:1: a value can't go in the {name.lower_ascii()} attribute, which holds code"

  other = one_of("x,value,data-x-name,data-v-id,hx-get,data-hx-get,xml:lang,a@b,ng-click")
  expect shown("<p {name}='f()' {other}='$'>", "'") == "<p {name}='f()' {other}='&#39;'>"
}
