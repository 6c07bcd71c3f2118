// The address in a <meta> refresh is a link.
import json
import ./sites { outcome_of }

// Renders the template with the value in place of each `$`.
fn shown(template: Str, value: Str) -> Text {
  outcome_of([("page", template.replace("$", `{{ x }}`))], json.object().put("x", value).finish())
}

// Returns the content of a refresh, or the message.
fn refresh_from(pattern: Str, value: Str) -> Text {
  opening = `<meta http-equiv="refresh" content="`
  outcome = shown("{opening}{pattern}\">", value)
  copy outcome.trim_prefix(opening).trim_suffix("\">").trim_prefix("page:1: ")
}

const script = "a value can't make, or be part of, a link that begins with javascript:"
const stray = "a value in a refresh has to be the delay, in digits, or follow `url=`"
const quoted = "a value can't be in a refresh's address if that begins with a quote"
const late = "put http-equiv=\"refresh\" before the content attribute, since that holds a value"
const equiv = "a value can't go in http-equiv, which decides what the content attribute means"

test refresh_from {
  "0;url=$", "javascript:alert(1)"             => script
  "0;url=$", "https://a.test/new page?a=1&b=2" => "0;url=https://a.test/new%20page?a=1&amp;b=2"
  "5; URL=/find?q=$", "Fish & Chips"           => "5; URL=/find?q=Fish%20%26%20Chips"
  "0.5 , Url = $", "/a"                        => "0.5 , Url = /a"
  "$;url='/a'", "5"                            => "5;url='/a'"
  "$", "0;url=/a"                              => stray
  "$", "1.5"                                   => stray
  "$;url=/a", ""                               => stray
  "0;$", "/a"                                  => stray
  "0 $", "1"                                   => stray
  "0;/go?url=$", "a"                           => stray
  "0;url='/$'", "a"                            => quoted
  "0;url=&quot;$", "a"                         => quoted
  "0;url=$", "'javascript:f()'"                => quoted
  "0;url=$", "\"/a\""                          => quoted
  "0;url=$'/a'", ""                            => quoted
}

test "data can't make a refresh of what was taken for an ordinary attribute" {
  expect shown("\n<meta content='0;url=$' http-equiv='refresh'>", "/a") == "page:2: {late}"
  expect shown("<meta HTTP-EQUIV='$' content='0'>", each("refresh", "")) == "page:1: {equiv}"
  expect shown(`<meta content="0;url=$" name="description">`, "Fish & Chips")
    == `<meta content="0;url=Fish &amp; Chips" name="description">`
}
