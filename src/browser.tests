// A model of how a browser divides a page, which shares no code with the tracker.
//
// The library finds the tags. This keeps the whole stack of open elements, by the HTML standard's
// rules for SVG and MathML and its main rules for HTML. It leaves out the repair of misnested
// formatting, and most of the rules for tables.
import html
import html/scan

pub data Browser { has_scripts: Bool, has_old_select: Bool }

pub const browsers = [
  Browser { has_scripts: true, has_old_select: false },
  Browser { has_scripts: false, has_old_select: false },
  Browser { has_scripts: true, has_old_select: true },
  Browser { has_scripts: false, has_old_select: true },
]

// A part of the page where data does no harm to the markup. `unseen` is a <noscript>'s contents.
// `script` is a run of a script's text with no markup in it, which only suits JSON.
pub type Kind = text | quoted_attribute(Text) | unseen | script
pub data Region { start: Size, end: Size, kind: Kind }

pub fn Browser.regions(self, page: Str) -> List<Region> { @parse(page).regions }

// The text that a reader gets from a part of the page.
pub fn Browser.text_of(self, page: Str, start: Size, end: Size) -> Text {
  text = html.unescape(page[start..end].replace("\r\n", "\n").replace("\r", "\n"))
  if @parse(page).first_lines.has(start) { copy text.trim_prefix("\n") } else { text }
}

fn Browser.parse(self, page: Str) -> Parser {
  var parser = Parser { browser: self, page }, at: Size = 0
  while at < page.size { at = parser.read_token(at) }
  parser
}

type Namespace = html | svg | mathml
data Element { name: Text, namespace: Namespace, holds_html: Bool, is_column_group: Bool? = none }

type Parser {
  browser: Browser,
  page: Str,
  stack: List<Element> = [],
  is_in_frameset: Bool = false,
  regions: List<Region> = [],
  first_lines: List<Size> = [],  // where a line break would be dropped
}

// Returns where the token ends.
fn Parser.read_token(edit self, at: Size) -> Size {
  match scan.markup_at(@page, at) {
    :text => {
      end = scan.text_end(@page, at)
      is_code = @stack.any(element => element.name is "script" | "style")
      if not is_code { @regions.push(Region { start: at, end, kind: :text }) }
      if @stack.last()?.name == "script" { @regions.push(Region { start: at, end, kind: :script }) }
      end
    }
    :empty_end_tag => at + 3
    :comment
      if @page.bytes[at..].starts_with("<![CDATA[")
        and @is_foreign() => if @page.bytes[at..].find_bytes("]]>") is some(size) {
          at + size + 3
        } else {
          @page.size
        }
    :comment => scan.comment(@page, at).end
    :end_tag => {
      (tag, end) = @read_tag(at + 2) else return @page.size
      @end_tag(tag.name)
      end
    }
    :start_tag => {
      (tag, end) = @read_tag(at + 1) else return @page.size
      if not @start_tag(tag) { return end }
      if tag.name is "pre" | "textarea" | "listing" { @first_lines.push(end) }
      @read_contents(tag.name, end)
    }
  }
}

fn Parser.read_tag(edit self, name_start: Size) -> (html.Tag, Size)? {
  var unused = List<scan.Attribute>()
  found = try scan.tag(@page, name_start, edit unused)
  name = @page[name_start..found.name_end].lower_ascii()
  var tag = html.Tag { name, is_self_closing: found.is_self_closing }, at = found.name_end
  while at < found.end - 1 {
    if @page[at].is_space() or @page[at] == '/' {
      at += 1
      continue
    }

    (attribute, next) = scan.attribute(@page, at)
    key = @page[attribute.name_start..attribute.name_end].lower_ascii()
    (start, end) = (attribute.value_start, attribute.value_end)
    if start > attribute.name_end and @page[start - 1] is '"' | '\'' {
      @regions.push(Region { start, end, kind: :quoted_attribute(key) })
    }

    tag.attributes.push((key, copy @page[start..end]))
    at = next
  }

  (tag, found.end)
}

// Skips the contents of an HTML element that holds no tags.
fn Parser.read_contents(edit self, name: Str, start: Size) -> Size {
  kind: Kind? = match name {
    "title" | "textarea" => :text
    "noscript" if @browser.has_scripts => :unseen
    "script" => :script
    "style" | "xmp" | "iframe" | "noembed" | "noframes" => none
    "plaintext" => return @page.size
    else => return start
  }

  end = scan.raw_text_end(@page, start, name)
  if kind is some(known) { @regions.push(Region { start, end, kind: known }) }
  _ = @stack.pop()
  if end == @page.size { return end }
  (_, after) = @read_tag(end + 2) else return @page.size
  after
}

fn Parser.is_foreign(self) -> Bool { @stack.last() is some(top) and top.namespace is not :html }

fn Parser.leave_foreign_content(edit self) {
  while @stack.last() is some(top) and not top.holds_html { _ = @stack.pop() }
}

// Returns whether the tag makes an HTML element.
fn Parser.start_tag(edit self, tag: html.Tag) -> Bool {
  if html.is_breakout_tag(tag) { @leave_foreign_content() }
  if @stack.last() is some(top) {
    is_glyph = top.namespace is :mathml and top.name != "annotation-xml" and tag.name == "mglyph"
    is_picture = top.name == "annotation-xml" and top.namespace is :mathml and tag.name == "svg"
    if is_glyph or not (top.holds_html or is_picture) {
      @push_foreign(tag, top.namespace)
      return false
    }
  }

  if @ignores(tag.name) { return false }
  if tag.name is "svg" | "math" {
    @push_foreign(tag, if tag.name == "svg" { :svg } else { :mathml })
    return false
  }

  if tag.name is "p" | "div" | "table" | "xmp" { @close("p") }
  if tag.name is "a" | "button" { @close(tag.name) }
  if tag.name == "td" {
    table = @nearest_table() else return false
    @stack.truncate(table + 1)
  }

  if not html.is_void(tag.name) {
    @stack.push(Element { name: tag.name, namespace: :html, holds_html: true })
  }

  true
}

fn Parser.push_foreign(edit self, tag: html.Tag, namespace: Namespace) {
  holds_html = match (namespace, tag.name[..]) {
    (:svg, "foreignobject" | "desc" | "title") => true
    (:mathml, "mi" | "mo" | "mn" | "ms" | "mtext") => true
    (:mathml, "annotation-xml") => tag.get("encoding") == "text/html"
    else => false
  }

  if not tag.is_self_closing {
    @stack.push(Element { name: tag.name, namespace, holds_html })
  }
}

// Applies the rules for framesets, templates and selects to a start tag.
fn Parser.ignores(edit self, name: Str) -> Bool {
  if name == "frameset" and @stack.is_empty() { @is_in_frameset = true }
  if @is_in_frameset { return name != "noframes" }
  if edit @stack.last() is some(top) and top.name == "template" and top.namespace is :html {
    is_for_head = name is "template" | "title" | "script" | "style" | "noframes"
    if top.is_column_group is none and not is_for_head { top.is_column_group = name == "col" }
    if top.is_column_group == true { return name != "template" }
  }

  if not @is_in_old_select() or name is "script" | "template" { return false }
  if name is "select" | "input" | "textarea" { _ = @stack.pop() }
  name is not "input" | "textarea"
}

fn Parser.is_in_old_select(self) -> Bool {
  @browser.has_old_select and @stack.last()?.name == "select" and not @is_foreign()
}

fn Parser.end_tag(edit self, name: Str) {
  if name is "p" | "br" { @leave_foreign_content() }
  for at in reverse 0..@stack.size {
    if @stack[at].namespace is :html { break }
    if @stack[at].name == name { return @stack.truncate(at) }
  }

  if name == "template" {
    if @last_html(open => open == "template") is some(at) { @stack.truncate(at) }
  } else if name == "table" {
    if @nearest_table() is some(at) { @stack.truncate(at) }
  } else if name == "select" or not @is_in_old_select() {
    @close(name)
  }
}

fn Parser.last_html(self, is_wanted: fn(Str) -> Bool) -> Size? {
  @stack.find_last_where(element => element.namespace is :html and is_wanted(element.name))
}

fn Parser.nearest_table(self) -> Size? {
  at = try @last_html(name => name is "table" | "template")
  if @stack[at].name == "table" { at } else { none }
}

// Closes an HTML element, unless one that is open inside it stands in the way.
fn Parser.close(edit self, name: Str) {
  for at in reverse 0..@stack.size {
    element = @stack[at]
    if element.namespace is :html and element.name == name { return @stack.truncate(at) }
    if stops_end_tag(element, name) { return }
  }
}

fn stops_end_tag(element: Element, name: Str) -> Bool {
  if element.namespace is not :html {
    return element.holds_html or element.name == "annotation-xml"
  }

  is_special = element.name is "p" | "div" | "button" | "select" | "noscript"
  element.name is "table" | "td" | "template"
    or (is_special and name is not "p" | "div" | "button" | "select")
}

// Shows the text and the attributes that a browser finds.
fn found_in(page: Str, browser: Browser = browsers[0]) -> Text {
  browser.regions(page).map(region => page[region.start..region.end]).join("|")
}

test "the model reads the pages that once fooled the tracker as the standard says" {
  trap = `<a title="</title><img src=x>">`
  expect found_in(`<svg><title>` + trap) == `</title><img src=x>`
  expect found_in(each("", "<svg><p>", "<math><mi>", "<p><svg></p>") + "<title>" + trap)
    == `<a title="|">`
  expect found_in("<select><title>" + trap, browsers[2]) == `</title><img src=x>`
  expect found_in(`<noscript><a b="</noscript>c">`) == `<a b="|c">`
  expect found_in(`<noscript><a b="</noscript>c">`, browsers[1]) == `</noscript>c`
}
