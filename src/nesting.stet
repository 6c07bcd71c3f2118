// Follows just enough of the page's elements to know whether a browser reads a tag as HTML.
//
// That matters for elements such as <title> and <script>. In HTML they hold no tags, but in SVG and
// MathML they do. This doesn't repair bad nesting as a browser does. Where that would take the
// whole tree, it says that it doesn't know, and goes on saying so for the rest of the page.

// How a browser reads a tag. SVG and MathML are what the HTML standard calls foreign content.
pub type Reading = html | foreign | unknown

type Language = html | svg | mathml
data Element { name: Text, language: Language }

pub type Nesting {
  open: List<Element> = [],  // the outermost open <svg> or <math>, and what is open inside it
  may_be_in_select: Bool = false,
  may_begin_template: Bool = false,  // whether a <template> may be open with no element in it yet
  is_lost: Bool = false,
}

// Browsers stop nesting elements at this depth. It also keeps the searches of `open` short.
const max_open = 512

pub fn Nesting.new() -> Nesting { Nesting {} }

// Reads a start tag, whose name is in lower case.
pub fn Nesting.start(edit self, name: Str, is_self_closing: Bool) -> Reading {
  if not @can_follow(name) { @is_lost = true }

  // Older browsers ignore most tags in a <select>, and newer ones don't.
  if @is_lost or (@may_be_in_select and name != "script") { return :unknown }

  while ends_foreign_content(name) and @foreign_language() is not none { _ = @open.pop() }
  language = @foreign_language() else language_begun_by(name)
  if language is :html { return @start_html(name) }
  if not is_self_closing { @open.push(Element { name, language }) }
  :foreign
}

fn Nesting.can_follow(self, name: Str) -> Bool {
  if @open.last() is some(parent) {
    // <font> and <annotation-xml> depend on their attributes.
    return name != "font" and parent.name != "annotation-xml" and @open.size < max_open
  }

  match name {
    // A browser ignores most tags after <frameset>, and in a template that begins with <col>.
    "frameset" => false
    "col" => not @may_begin_template
    "svg" | "math" | "template" => not @may_be_in_select
    else => true
  }
}

fn Nesting.start_html(edit self, name: Str) -> Reading {
  if @open.is_empty() {
    if name == "select" { @may_be_in_select = true }
    if name is "template" | "table" { @may_begin_template = name == "template" }
    return :html
  }

  // If a browser closes this element early, its end tag closes a foreign one with the same name.
  has_namesake = @open.any(element => element.name == name and element.language is not :html)
  if has_namesake or not is_followed_in_foreign_content(name) {
    @is_lost = true
    return :unknown
  }

  if name is not "br" | "embed" | "hr" | "img" | "input" | "meta" {
    @open.push(Element { name, language: :html })
  }

  :html
}

// Reads an end tag. It closes the foreign elements that were left open inside its own.
pub fn Nesting.end(edit self, name: Str) {
  if @is_lost { return }
  if @open.is_empty() {
    if name == "select" { @may_be_in_select = false }
    if name == "template" { @may_begin_template = true }  // It may have been inside another.
    return
  }

  found = @open.find_last_where(element => element.name == name or element.language is :html)
  if found is some(at)
      and @open[at].name == name
      and (@open[at].language is not :html or at == @open.size - 1) {
    @open.truncate(at)
  } else {
    @is_lost = true
  }
}

// What is left open in a <noscript> is only open if scripts are off.
pub fn Nesting.end_noscript(edit self) {
  if not @open.is_empty() { @is_lost = true }
}

// `<![CDATA[` begins a section of text in foreign content, and a comment in HTML. Browsers differ
// where the two meet.
pub fn Nesting.cdata_reading(self) -> Reading {
  if @is_lost { return :unknown }
  if @open.is_empty() { return :html }
  if @foreign_language() is none { :unknown } else { :foreign }
}

// The name of an element such as SVG's <script> that is open, or that was when this got lost.
pub fn Nesting.open_code_element(self) -> Str? {
  at = try @open.find_where(element => is_code_element(element.name))
  @open[at].name
}

// Whether HTML's escapes don't work inside this element.
pub fn is_code_element(name: Str) -> Bool {
  name is "script" | "style" | "iframe" | "noembed" | "noframes" | "plaintext" | "xmp"
}

// The language of the innermost element, unless that holds HTML.
fn Nesting.foreign_language(self) -> Language? {
  element = try @open.last()
  if holds_html(element.language, element.name) { none } else { element.language }
}

table holds_html(language: Language, name: Str) -> Bool {
  :html   | _                                       => true
  :svg    | "foreignobject" or "desc" or "title"    => true
  :mathml | "mi" or "mo" or "mn" or "ms" or "mtext" => true
  _       | _                                       => false
}

table language_begun_by(name: Str) -> Language {
  "svg"  => :svg
  "math" => :mathml
  else   => :html
}

fn ends_foreign_content(name: Str) -> Bool {
  name is "b" | "big" | "blockquote" | "body" | "br" | "center" | "code" | "dd" | "div" | "dl"
    | "dt" | "em" | "embed" | "h1" | "h2" | "h3" | "h4" | "h5" | "h6" | "head" | "hr" | "i" | "img"
    | "li" | "listing" | "menu" | "meta" | "nobr" | "ol" | "p" | "pre" | "ruby" | "s" | "small"
    | "span" | "strike" | "strong" | "sub" | "sup" | "table" | "tt" | "u" | "ul" | "var"
}

// Whether this HTML element closes nothing outside the foreign element that holds it, and is always
// closed by its own end tag. That isn't so of a table or a form, for example.
fn is_followed_in_foreign_content(name: Str) -> Bool {
  name is "a" | "button" | "input" | "label" | "script" | "style" | "textarea"
    or (ends_foreign_content(name) and name is not "body" | "head" | "table")
}
