// Each address in a ping is a link of its own.
import server/scenarios
import ./links { another_site, longer_host }
import ./main { failure, run_page, with_site }
import ./rendering { attribute_shown, shown }
import ./scraps { Scrap, attribute_from, for_each_sequence, pattern_of, scraps_of, source_of }

const folder = "a value in a link's path can't make a . or .., which would name another folder"
const script = "a value can't make, or be part of, a link that begins with javascript:"

const ping = "<a ping='"

test attribute_shown {
  ping, "/users/$ /count", ".."          => folder
  ping, "/count?a=1 /users/$/seen", ".." => folder
  ping, "/count $", "https://a.test/b c" => "/count https://a.test/b%20c"
  ping, "/count $", "javascript:f()"     => script
  ping, "/count /users/$", "a/b"         => "/count /users/a%2Fb"
  ping, "$ /count $ $", ""               => " /count  "
}

test "data can't send a ping's second address to another site" with scenarios {
  template = "<h1>Menu</h1>\n<a href=\"/\" ping=\"/count /\{\{ lang }}/\{\{ page }}\">Home</a>\n"
  with_site(() => {
    expect run_page(template, `{"lang": "", "page": "evil.test"}`)
      == failure(1, "a.html:2: {another_site}: //evil.test")
  })
}

test "a value can't lengthen the host of any address in a ping" {
  before = each("", "/log ", "https://b.test\n", "/a /b&#32;")
  after = each("", " log.php", "\n/log")
  expect shown("<a ping='{before}https://a.test${after}'>", ".b.test").ends_with(longer_host)

  template = "<a ping='{before}//cdn$.a.test/$ \{\{ \"\" }}{after}'>"
  expect shown(template, "2") == template.replace("$", "2").replace(`{{ "" }}`, "")
}

// Divides the template at its whitespace before it has any data, and renders each address as an
// `href`.
fn intended_ping(scraps: [Scrap]) -> Text? {
  end = scraps.find_where(scrap => pattern_of([scrap]) is " " | "\n")
    else return attribute_from("<a href", source_of(scraps))
  first = try intended_ping(scraps[..end])
  first + pattern_of([scraps[end]]) + try intended_ping(scraps[end + 1..])
}

test "each address in a ping is escaped and refused as it would be alone" {
  set_time_limit(120s)
  start: List<Scrap> = each([], [("/a?b", false), (" ", false)])
  choices = scraps_of(
    ["/", "//a", "ftp:", "data:", ".", ",", " ", "&#10;"],
    ["", "..", "/", "/a b", "a, b", "javascript:a"],
  )
  for_each_sequence(start, choices, 4, scraps => {
    source = source_of(scraps)
    expect (source, attribute_from("<a ping", source)) == (source, intended_ping(scraps))
  })
}
