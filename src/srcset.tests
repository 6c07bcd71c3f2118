// Each address in a srcset is a link of its own.
import ./rendering { attribute_shown, outcome_of, shown }
import ./scraps { Scrap, attribute_from, for_each_sequence, pattern_of, scraps_of, source_of }

const list = "a value can't be a list of pictures, or have a comma at either end, so use a loop"
const empty = "a value can't leave a picture's address empty, or with a comma at either end"
const bad_size = "a value in a picture's size can have only digits and dots"
const script = "a value can't make, or be part of, a link that begins with javascript:"

const img = "<img srcset='"

test attribute_shown {
  img, "/img/$ 2x", "my cat.png"                     => "/img/my%20cat.png 2x"
  img, "/img/$ 2x", "a.png 1x, https://b.test/x.png" => "/img/a.png%201x%2C%20https%3A%2F%2Fb.test%2Fx.png 2x"
  img, "a.png 1x, $ 2x", "https://a.test/w_9,h_9/a"  => "a.png 1x, https://a.test/w_9,h_9/a 2x"
  img, "$ 1x,$ 2x", "/my cat.png"                    => "/my%20cat.png 1x,/my%20cat.png 2x"
  img, "data:image/gif;base64,AA 1x, $ 2x", "/a"     => "data:image/gif;base64,AA 1x, /a 2x"
  img, "a.png $x", "1.5"                             => "a.png 1.5x"
  img, "a.png $", "2x"                               => bad_size
  img, "$", "a.png 1x, b.png 2x"                     => list
  img, "$ 2x", "a.png,"                              => list
  img, "$ 2x", ",a.png"                              => list
  img, "$ 2x", ""                                    => empty
  img, "/w_9,$ 2x", ""                               => empty
  img, "a.png 1x, $ 2x", "JavaScript:f()"            => script
}

test "a loop makes a list of pictures" {
  name = each("img SRCSET", "source srcset", "link imagesrcset")
  item = `{{ base }}/{{ w }}/{{ p }} {{ w }}w{% if not loop.last %}, {% endif %}`
  template = "<{name}='\{% for w in ws %}{item}\{% endfor %}'>"
  expect outcome_of([("page", template)], `{"ws": [400, 800], "base": "", "p": "my cat.png"}`)
    == "<{name}='/400/my%20cat.png 400w, /800/my%20cat.png 800w'>"
}

test "a list is refused at the value's own line" {
  expect shown("<img\nsrcset='$\n'>", "a,\tb") == "page:2: {list}"
}

data Picture { address: Text, size: Text }

const spaces = ascii_set(" \t\n\r\u{c}")
const separators = ascii_set(", \t\n\r\u{c}")

// Divides a srcset as the HTML standard does.
fn pictures_in(srcset: Str) -> List<Picture> {
  rest = srcset[srcset.skip(0, separators)..]
  if rest.is_empty() { return [] }
  address = rest[..rest.find_in(spaces) else rest.size]
  var end = address.size
  while not address.ends_with(",") and end < rest.size and rest[end] != ',' {
    end += if rest[end] == '(' { rest[end..].find_or_end(')') } else { 1 }
  }

  picture = Picture { address: address.trim_chars(","), size: rest[address.size..end].trim() }
  [picture] + pictures_in(rest[end..])
}

// Divides the template before it has any data, and renders each address as an image's `src`.
fn intended_pictures(scraps: [Scrap]) -> List<Picture>? {
  var values = scraps.filter(scrap => scrap.1), pictures = List<Picture>()
  for pattern in pictures_in(pattern_of(scraps)) {
    if pattern.address.starts_with("$") {
      first = values[0].0
      if first.trim_chars(",") != first or (first.has(',') and first.has(' ')) { return none }
    }

    var source = "", size = ""
    for char in pattern.address.chars {
      if char == '$' { source.add(source_of([values.remove(0)])) } else { source.push_char(char) }
    }

    for char in pattern.size.chars {
      if char == '$' and values[0].0 is not "" | "1.5" | ".." { return none }
      if char == '$' { size.add(values.remove(0).0) } else { size.push_char(char) }
    }

    address = try attribute_from("<img src", source)
    if address.is_empty() or address.trim_chars(",") != address { return none }
    pictures.push(Picture { address, size: size.trim() })
  }

  pictures
}

test "a browser finds just the template's pictures, each as it would be in a src" {
  set_time_limit(120s)
  start = each("", "a ", "//a 1x,/")
  choices = scraps_of(
    ["//a", "data:", ".", " ", "&#10;", ",", "&comma;", "(", ")"],
    ["", "1.5", "..", "/a b", "a,b", "a,", "a, b", "javascript:a"],
  )
  for_each_sequence([(start, false)], choices, 4, scraps => {
    source = source_of(scraps)
    found = attribute_from("<img srcset", source).map(srcset => pictures_in(srcset))
    expect (source, found) == (source, intended_pictures(scraps))
  })
}
