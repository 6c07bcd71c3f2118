// What an attribute holds, going by its name and its tag.
import ./addresses { Syntax }

pub type AttributeKind =
  | plain
  | addresses(Syntax)
  | script_link  // a link that decides which code the page loads
  | code
  | http_equiv  // a <meta>'s, which decides what its `content` holds

// These begin the names of event handlers, and of the attributes that Alpine, Vue and htmx run.
const code_prefixes = ["on", "x-", "v-", "hx-on", "data-hx-on", "@", ":"]

// The names are in lower case. `is_refresh` is whether the tag is known to be a <meta> refresh.
pub fn attribute_kind(tag: Str, attribute: Str, is_refresh: Bool) -> AttributeKind {
  // These are judged from quote to quote.
  claim if attribute is "href" | "xlink:href" | "src" | "action" | "formaction" {
    result is :addresses(:link) | :script_link
  }

  if code_prefixes.any(prefix => attribute.starts_with(prefix)) { return :code }
  if is_refresh and attribute == "content" { return :addresses(:refresh) }
  kind_by_name(tag, attribute)
}

table kind_by_name(tag: Str, attribute: Str) -> AttributeKind {
  _                             | "style" or "srcdoc"             => :code
  // These SVG elements set another attribute, which may be a link.
  "set" or "animate"            | "attributename" or "to" or "from" or "by" or "values" => :code
  "script" or "base" or "embed" | "src" or "href" or "xlink:href" => :script_link
  "object"                      | "data" or "codebase"            => :script_link
  _                             | "href" or "xlink:href" or "src" or "action" or "formaction" => :addresses(:link)
  _                             | "cite" or "poster" or "background" or "longdesc" or "manifest" => :addresses(:link)
  _                             | "ping"                          => :addresses(:ping)
  _                             | "srcset" or "imagesrcset"       => :addresses(:srcset)
  "meta"                        | "http-equiv"                    => :http_equiv
  _                             | _                               => :plain
}

// How a browser reads the attribute, if it holds any addresses.
pub fn AttributeKind.syntax(self) -> Syntax? {
  match self {
    :addresses(syntax) => syntax
    :script_link => :link
    :plain | :code | :http_equiv => none
  }
}
