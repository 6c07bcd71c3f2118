import ./rendering { shown }

// Reads tags such as `svg /svg path/`, and says how a <title> after them is read.
fn reading_after(tags: Str) -> Reading {
  var nesting = Nesting.new()
  for tag in tags.words() {
    if tag.strip_prefix("/") is some(name) {
      nesting.end(name)
    } else {
      _ = nesting.start(tag.trim_suffix("/"), tag.ends_with("/"))
    }
  }

  nesting.start("textarea", false)
}

test reading_after {
  "p /div /svg"                           => :html
  "svg"                                   => :foreign
  "svg/"                                  => :html
  "svg g path /svg"                       => :html
  "svg svg /svg"                          => :foreign
  "svg g p"                               => :html
  "svg foreignobject"                     => :html
  "svg foreignobject div br a /a /div /foreignobject" => :foreign
  "svg desc svg p /p /desc"               => :foreign
  "math mi"                               => :html
  "math mi /mi"                           => :foreign
  "math svg desc"                         => :foreign
  "svg math mi"                           => :foreign
  "svg /math"                             => :unknown
  "div svg /div"                          => :unknown
  "svg desc p /svg"                       => :unknown
  "svg desc p svg /p"                     => :unknown
  "svg desc td /td /desc /svg"            => :unknown
  "svg a desc a"                          => :unknown
  "svg font"                              => :unknown
  "math annotation-xml"                   => :unknown
  "select option"                         => :unknown
  "select option /select"                 => :html
  "select svg /svg /select"               => :unknown
  "select template /select"               => :unknown
  "frameset /frameset"                    => :unknown
  "table col"                             => :html
  "template table col"                    => :html
  "template col"                          => :unknown
  "template template table /template col" => :unknown
  "math mi mglyph"                        => :unknown
}

test "very deep SVG isn't followed" {
  expect reading_after("svg " + "g ".repeat(510)) == :foreign
  expect reading_after("svg " + "g ".repeat(511)) == :unknown
}

test "HTML inside SVG or MathML doesn't let data open a tag or add a handler" {
  opening = each("<svg><foreignObject>", "<svg><desc><b>", "<math><mtext>", "<svg></svg>")
  expect shown(opening + `<textarea><a title="</textarea><$">`, "img src=x onerror=alert(1) ")
    == "page:1: a value can't follow `<`, or name a tag or an attribute"
  expect shown(`<svg><p><title><a title="</title><img src=x $">`, "onerror=alert(1) ")
    == "page:1: a value can't follow `<`, or name a tag or an attribute"
}

test "SVG's scripts and styles end where a browser ends them" {
  expect shown(`<svg><script><!--</script>-->$</script>`, "<")
    == "page:1: a value can't go inside <script>, where HTML's escapes don't work"
  expect shown(`<svg><style></x></style></svg>$`, "<")
    == "page:1: a value can't go inside <style>, where HTML's escapes don't work"
  expect shown(`<svg><style><img src='</style><p title="$">'>`, "<")
    == "page:1: a value can't go inside <style>, where HTML's escapes don't work"
}

test "no value follows markup that may be either text or tags" {
  lost = "<div><svg></div>"
  refused = "which a browser may read as either text or tags"
  expect shown(lost + `<title><img alt="</title>$">`, "<")
    == "page:1: a value can't follow the markup in <title>, {refused}"
  expect shown(lost + `<textarea><script>$</script></textarea>`, "<")
    == "page:1: a value can't follow the markup in <textarea>, {refused}"
  expect shown(lost + `<![CDATA[><img alt="]]>$">`, "<")
    == "page:1: a value can't follow the markup in <![CDATA[, {refused}"
}

test "an element that a browser may ignore doesn't hide what is inside it" {
  opening = each("<select>", "<frameset>", "<template><col>")
  expect shown(opening + `<title></template><script>$</script></title>`, "<")
    == "page:1: a value can't follow the markup in <title>, which a browser may read as either text or tags"
}

test "an ordinary <select> can hold values, and so can what follows it" {
  template = `<select><script>a<b</script><option value="$">$</select><title><b>$</title>`
  expect shown(template, "<") == template.replace("$", "&lt;")
}

test "ordinary SVG and MathML can hold values, and so can what follows them" {
  script = `<script>if (a<b) c = "<p>"</script>`
  template = each(
    `<svg><title>$</title><style><![CDATA[a>b{}]]></style><path d="$"/></svg>` + script,
    `<svg><script href="/a.js"/><foreignObject><p><a>$</a></p></foreignObject></svg>` + script,
    `<math><mi>$</mi><annotation-xml encoding="a"></annotation-xml></math>` + script,
    `<div><svg></div><title>$ < 1</title><script>f(a < b)</script><![CDATA[a]]>`,
  ) + "$"
  expect shown(template, "<") == template.replace("$", "&lt;")
}
