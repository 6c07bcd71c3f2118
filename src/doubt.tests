import ./sites { outcome_of }

fn shown(template: Str, value: Str) -> Text {
  outcome_of([("page", template)], "\{\"p\": \"{value}\"}")
}

const after_noscript = "page:1: a value can't follow the markup in <noscript>, which a browser may read as either text or tags"

test "a <noscript> that scripts would end somewhere else doesn't let data add a handler" {
  opening = each(`<a title="`, `<a title='`, `<title>`, `<textarea>`, `<a title="<<`)
  end_tag = each("</noscript>", "</NoScript\n>", "</noscript/>")
  outcome = shown("<noscript>{opening}{end_tag}<img src=x \{\{ p }}", "onerror=alert(1) ")
  expect outcome.replace("page:2", "page:1") == after_noscript
  expect shown(`<noscript><!--</noscript><img src=x -->{{ p }}`, "a") == after_noscript
  expect shown(`<noscript><p</noscript x="><img src=x ">{{ p }}`, "a") == after_noscript
}

test "data can't finish the end tag of a <noscript>" {
  for size in 1..="</noscript".size {
    template = `<noscript><a title="` + "</noscript"[..size] + `{{ p }}><img src=x>"></noscript>`
    expect shown(template, "</noscript "[size..]) == after_noscript
  }
}

test "an ordinary <noscript> can hold values, and so can what follows it" {
  template = each(
    `<noscript><img src="/pixel?id={{ p }}" alt="a < b"></NOSCRIPT ><p>{{ p }}`,
    `<noscript><style>a{}</style><a title="</noscripts>{{ p }}"></a></noscript>{{ p }}`,
    `<noscript></noscript><a title="</noscript>{{ p }}">`,
    `<svg><noscript><a title="</noscript>{{ p }}"/></noscript></svg>`,
  )
  expect shown(template, "a") == template.replace(`{{ p }}`, "a")
}

test "markup that is in dispute is fine if no value follows it" {
  expect shown(`{{ p }}<noscript><a title="</noscript>">`, "a")
    == `a<noscript><a title="</noscript>">`
}

test "SVG that a <noscript> leaves open may or may not be open" {
  expect shown(`<noscript><svg><noscript></noscript><title><a title="</title>{{ p }}">`, "a")
    == after_noscript.replace("noscript", "title")
}
