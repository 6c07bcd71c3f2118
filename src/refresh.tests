// The address in a <meta> refresh is a link.
import html
import ./rendering { attribute_shown, shown }
import ./scraps { Scrap, attribute_from, for_each_sequence, pattern_of, scraps_of, source_of }

const script = "a value can't make, or be part of, a link that begins with javascript:"
const stray = "a value in a refresh has to be the delay, in digits, or follow `url=`"
const quoted = "a value can't be in a refresh's address if that begins with a quote"
const late = "put http-equiv=\"refresh\" before the content attribute, since that holds a value"
const equiv = "a value can't go in http-equiv, which decides what the content attribute means"

const refresh = `<meta http-equiv="refresh" content="`

test attribute_shown {
  refresh, "0;url=$", "javascript:alert(1)"             => script
  refresh, "0;url=$", "https://a.test/new page?a=1&b=2" => "0;url=https://a.test/new%20page?a=1&amp;b=2"
  refresh, "5; URL=/find?q=$", "Fish & Chips"           => "5; URL=/find?q=Fish%20%26%20Chips"
  refresh, "0.5 , Url = $", "/a"                        => "0.5 , Url = /a"
  refresh, "$;url='/a'", "5"                            => "5;url='/a'"
  refresh, "$", "0;url=/a"                              => stray
  refresh, "$", "1.5"                                   => stray
  refresh, "$;url=/a", ""                               => stray
  refresh, "0;$", "/a"                                  => stray
  refresh, "0 $", "1"                                   => stray
  refresh, "0;/go?url=$", "a"                           => stray
  refresh, "0;url='/$'", "a"                            => quoted
  refresh, "0;url=&quot;$", "a"                         => quoted
  refresh, "0;url=$", "'javascript:f()'"                => quoted
  refresh, "0;url=$", "\"/a\""                          => quoted
  refresh, "0;url=$'/a'", ""                            => quoted
}

test "data can't make a refresh of what was taken for an ordinary attribute" {
  expect shown("\n<meta content='0;url=$' http-equiv='refresh'>", "/a") == "page:2: {late}"
  expect shown("<meta HTTP-EQUIV='$' content='0'>", each("refresh", "")) == "page:1: {equiv}"
  expect shown(`<meta content="0;url=$" name="description">`, "Fish & Chips")
    == `<meta content="0;url=Fish &amp; Chips" name="description">`
}

const delay_bytes = ascii_set("0123456789.$")

// Divides the template before it has any data, and renders what follows `url=` as an `href`.
fn intended_content(scraps: [Scrap]) -> Text? {
  var content = ""
  for index, (text, is_data) in scraps {
    pattern = pattern_of(scraps[..index])
    trimmed = pattern.trim_start()
    after_delay = trimmed[trimmed.skip(0, delay_bytes)..]
    name = after_delay.replace(",", ";").trim().trim_prefix(";").lower_ascii()
    if name.strip_suffix("=")?.trim() == "url" and scraps[index..].any(scrap => scrap.1) {
      if scraps[index..].map(scrap => scrap.0).join("").trim().starts_with("'") { return none }
      return content + try attribute_from("<a href", source_of(scraps[index..]))
    }

    if is_data and (after_delay != "" or text.to_u64() is none) { return none }
    content.add(html.unescape_attribute(text))
  }

  content
}

test "a value in a refresh is its delay, or is as it would be in an href" {
  set_time_limit(120s)
  start = each("", "0", "0;url", "0;url=")
  choices = scraps_of(
    ["1.", ";", ",", "\n", "uRL", "&#61;", "'", "//a", "data:"],
    ["", "5", "..", "url=", "/a b", "'a", "javascript:a"],
  )
  for_each_sequence([(start, false)], choices, 4, scraps => {
    source = source_of(scraps)
    expect (source, attribute_from("<meta http-equiv=refresh content", source))
      == (source, intended_content(scraps))
  })
}

test "a content is ordinary unless the library's tokenizer finds it in a refresh" {
  others = [
    "",
    "http-equiv=REFRESH",
    "HTTP-EQUIV = '&#114;efresh'",
    `http-equiv="refresh"/`,
    "http-equiv=xrefresh",
    "http-equiv=''",
    "name=refresh",
  ]
  neighbors = ["<meta http-equiv=refresh>", `<meta content="{{ 1 }}">`]
  name = each("meta", "META", "p")
  for first in others {
    for last in others {
      tag = "<{name} {first} content='0;url=$' {last}>"
      tokens = html.tokens(tag)
      [:start(found)] = tokens else panic("this is one tag")
      is_refresh = found.name == "meta" and found.get("http-equiv")?.lower_ascii() == "refresh"
      for neighbor in neighbors {
        outcome = shown("{neighbor}{tag}{neighbor}", "javascript:a b")
        if is_refresh {
          expect outcome
            == "page:1: {if found.attributes[0].0 == "http-equiv" { script } else { late }}"
        } else {
          expect outcome.contains(tag.replace("$", "javascript:a b"))
        }
      }
    }
  }
}
