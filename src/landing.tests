// Writes hostile data wherever the page will take it, in generated markup that is often badly
// nested, and asks a model of a browser where each value has landed.
import random { Rng }
import ./browser { Kind, browsers }
import ./escape { Place }
import ./origin { Origin, Source }
import ./page { Page }

// These change how a browser reads what follows.
const setting_text = """
  <svg>,<svg>,<svg/>,</svg>,</svg>,<g>,</g>,<svg><foreignObject>,</foreignObject>,<desc>,</desc>
  <math>,</math>,<math><mi>,</mi>,<mglyph>,<math><annotation-xml>,<annotation-xml encoding=text/html>
  <p>,</p>,<div>,</div>,<a>,</a>,<br>,</br>,<font>,<font size=1>,<table><td>,<td>,</table>
  <select>,</select>,<input>,<template>,</template>,<col>,<frameset>
  <noscript>,</noscript>,<script/>,<title/>,<style>,</style>
  """
const settings: List<Text> = setting_text.split_in(ascii_set(",\n")).map(tags => copy tags)

// These begin and end something that may hold only text.
const containers = [
  ("<title>", "</title>"),
  ("<textarea>", "</textarea>"),
  ("<noscript>", "</noscript>"),
  ("<script>", "</script>"),
  (`<script type="application/json">"`, `"</script>`),
  ("<style>", "</style >"),
  ("<xmp>", "</xmp>"),
  ("<iframe>", "</iframe>"),
  ("<noembed>", "</noembed>"),
  ("<noframes>", "</noframes>"),
  ("<plaintext>", "</plaintext>"),
  ("<![CDATA[", "]]>"),
  ("<![CDATA[>", "]]>"),
]

// If one of these is read as markup, it hides the end of the container.
const traps = [
  ("", ""),
  (`<a title="`, `">`),
  (`<a href='/`, `'>`),
  (`<a title="<`, `">`),
  ("<!--", "-->"),
  ("<script>", "</script>"),
  ("<![CDATA[", "]]>"),
  ("<a ", ">"),
]

const poisons = [
  "img src=x onerror=alert(1) ",
  "/noscript ",
  "/title ",
  `"'><!--`,
  "--",
  "]]",
  "/script ",
  "<img>",
  "</noscript>",
  "</script>",
  "<script>",
]

// Tries to write the next value after each run of markup, and goes on if that's refused.
fn page_with_values(runs: [Str], values: [Str]) -> Page {
  origin = Origin { source: Source { template: Frozen.of("page"), line: 1 } }
  var page = Page.new("a.html")
  for index, run in runs {
    page.add_markup(run, origin)
    page.add_value(values[index], origin) catch _ {}
  }

  page.add_markup(`"'>`, origin)  // A browser drops a tag that isn't finished.
  page
}

table suits(place: Place, kind: Kind) -> Bool {
  _                         | :unseen                    => true
  :text or :first_text      | :text                      => true
  :attribute                | :quoted_attribute("title") => true
  :whole_link or :link_part | :quoted_attribute("href")  => true
  :json_string(_)           | :script                    => true
  // A script's tag may be ignored, as it is in a <frameset>.
  :json_string(_)           | :text                      => true
  _                         | _                          => false
}

// Returns the page up to the first value that some browser finds in the wrong place.
fn misplaced(page: Page) -> Text? {
  text = page.bytes.utf8_lossy()
  for browser in browsers {
    regions = browser.regions(text)
    for piece in page.pieces {
      :value(place) = piece.content else continue
      is_placed = regions.any(
        region => region.start <= piece.start
          and piece.end <= region.end
          and suits(place, region.kind)
      )
      if not is_placed { return "{browser}: {text[..piece.end]}" }
    }
  }

  none
}

test "every browser finds each value in the place that it was escaped for" (seed: u64) {
  var rng = random.new(seed), value_count = 0
  for _ in 0..200 {
    var runs = List<Str>()
    for _ in 0..1 + rng.below(2) {
      for _ in 0..rng.below(7) { runs.push(settings[rng.below(settings.size)]) }
      (start, end) = containers[rng.below(containers.size)]
      (trap_start, trap_end) = traps[rng.below(traps.size)]
      runs.extend([start, trap_start, end, trap_end])
    }

    values = runs.map(_ => if rng.below(2) == 0 { "" } else { poisons[rng.below(poisons.size)] })
    page = page_with_values(runs, values)
    expect misplaced(page) == none
    value_count += page.pieces.count(piece => piece.content is :value(_))
  }

  expect value_count >= 100  // Refusing everything won't do.
}

test "every browser finds each value in its place after any three settings" {
  set_time_limit(120s)
  for first in settings {
    for second in settings {
      for third in settings {
        runs = [first, second, third, "<title>", `<a title="`, "</title>"]
        expect misplaced(page_with_values(runs, ["", "", "a", "a", "a", "a"])) == none
      }
    }
  }
}

// What each browser shows of a value that follows the markup. It's empty if the value is refused.
fn readings(markup: Str, value: Str) -> List<Text> {
  page = page_with_values([markup, ""], ["", value])
  piece = page.pieces.first_where(piece => piece.content is :value(_)) else return []
  browsers.map(browser => browser.text_of(page.bytes.utf8_lossy(), piece.start, piece.end))
}

test "a reader gets just the line breaks that begin a value" {
  opening = each("", "<svg>", "<svg><desc>", "<math>", "<math><mi>", "<title>", "<textarea>")
  for name in ["pre", "TextArea", "listing", "/pre", "title", "p", "prefix"] {
    for end in [">", "/>", " a=b>", " a='>'>", ">\n", ">a", ">< ", "><!---->", "><b>"] {
      markup = "{opening}<{name}{end}"
      is_disputed =
        opening is "<svg><desc>" | "<math><mi>" and name == "title" and end is "><!---->" | "><b>"
      for (value, shown) in [("\n\na", "\n\na"), ("\r\na", "\na"), ("\r", "\n"), ("a\n", "a\n")] {
        expect readings(markup, value)
          == if is_disputed { [] } else { browsers.map(_ => copy shown) }
      }
    }
  }
}

test "no browser drops a value's first line, however badly the page is nested" {
  var reading_count = 0
  for first in settings {
    for second in settings {
      for tag in ["<pre>", "<textarea>", "<listing>"] {
        for text in readings("{first}{second}{tag}", "\na") {
          expect text.ends_with("\na")
          reading_count += 1
        }
      }
    }
  }

  expect reading_count >= 10_000  // Refusing everything won't do.
}
