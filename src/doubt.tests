import ./rendering { shown }

const after_noscript = "page:1: a value can't follow the markup in <noscript>, which a browser may read as either text or tags"

test "a <noscript> that scripts would end somewhere else doesn't let data add a handler" {
  opening = each(`<a title="`, `<a title='`, `<title>`, `<textarea>`, `<a title="<<`)
  end_tag = each("</noscript>", "</NoScript\n>", "</noscript/>")
  outcome = shown("<noscript>{opening}{end_tag}<img src=x $", "onerror=alert(1) ")
  expect outcome.replace("page:2", "page:1") == after_noscript
  expect shown(`<noscript><!--</noscript><img src=x -->$`, "a") == after_noscript
  expect shown(`<noscript><p</noscript x="><img src=x ">$`, "a") == after_noscript
}

test "data can't finish the end tag of a <noscript>" {
  for size in 1..="</noscript".size {
    template = `<noscript><a title="` + "</noscript"[..size] + `$><img src=x>"></noscript>`
    expect shown(template, "</noscript "[size..]) == after_noscript
  }
}

test "an ordinary <noscript> can hold values, and so can what follows it" {
  template = each(
    `<noscript><img src="/pixel?id=$" alt="a < b"></NOSCRIPT ><p>$`,
    `<noscript><style>a{}</style><a title="</noscripts>$"></a></noscript>$`,
    `<noscript></noscript><a title="</noscript>$">`,
    `<svg><noscript><a title="</noscript>$"/></noscript></svg>`,
  )
  expect shown(template, "a") == template.replace("$", "a")
}

test "markup that is in dispute is fine if no value follows it" {
  expect shown(`$<noscript><a title="</noscript>">`, "a") == `a<noscript><a title="</noscript>">`
}

test "SVG that a <noscript> leaves open may or may not be open" {
  expect shown(`<noscript><svg><noscript></noscript><title><a title="</title>$">`, "a")
    == after_noscript.replace("noscript", "title")
}
